// Which indicators the worker takes from a case's text, and what it leaves.
import server/scenarios
import ./harness { Setup, bad_hash, confidential, fate_of, two_lists, with_setup }

with scenarios

// ## Names

test "each indicator is reported in its one spelling" {
  text = "Bücher.example ｅｖｉｌ．example a%2Eb&#46;example 203.000.113.009 ::ffff:192.0.2.1"
    + " 2001:0DB8:0:0:0:0:0:1 payroll.xlsx bad.example-related 44D88612FEA8A8F36DE82E1278ABB02F"
  with_setup(Setup {}, () => {
    expect fate_of(text)
      == "unknown: xn--bcher-kva.example, evil.example, a.b.example, 203.0.113.9, 192.0.2.1, "
        + "2001:db8::1, bad.example, 44d88612fea8a8f36de82e1278abb02f"
  })
}

test "a name is withheld if it has an internal one or a private address between punctuation" {
  text = "ip-10-0-0-5.ec2.internal db.prod.*.corp.example notcorp.example corp.example.evil.example"
  with_setup(Setup {}, () => {
    expect fate_of(text)
      == "unknown: ip-10-0-0-5.ec2.internal withheld, corp.example withheld, notcorp.example, "
        + "corp.example.evil.example withheld"
  })
}

// ## Addresses and hashes

test "an address is found before a dot and a port" {
  with_setup(two_lists, () => {
    expect fate_of("IP 203.0.113.9.4444 > 192.0.2.7.53: A? good.example.")
      == "malicious: 203.0.113.9 not_needed, 192.0.2.7, good.example not_needed"

    trace = "IP 10.0.0.5.51234 > 192.0.2.8.443: oid 1.3.6.1.4.1.311 build 1.2.3.4.70000"
      + " IP6 2001:db8::7.443 > fd00::5.51234: UDP"
    expect fate_of(trace) == "unknown: 10.0.0.5 withheld, 192.0.2.8, 2001:db8::7, fd00::5 withheld"
  })
}

test "an address isn't found if its port makes it spell out a private one" {
  with_setup(Setup {}, () => {
    expect fate_of("203.10.113.8.80 203.10.113.9.443") == "unknown: 203.10.113.9"
  })
}

test "a hash is found before a dotted ending" {
  (first, second, md5) = ("ab".repeat(32), "cd".repeat(32), "44d88612fea8a8f36de82e1278abb02f")
  with_setup(two_lists, () => {
    expect fate_of("good.example {bad_hash}.zip")
      == "malicious: good.example not_needed, {bad_hash} not_needed"
    expect fate_of("{first}.apk {second}.tar.gz {md5}.corp.example")
      == "unknown: {first}, {second}, {md5}.corp.example withheld"
    expect fate_of("{md5}.zip") == "unknown: {md5}, {md5}.zip"
  })
}

test "an IPv4-compatible address counts as its IPv4 one" {
  with_setup(Setup {}, () => {
    expect fate_of("::10.0.0.5 ::a00:6 ::1")
      == "unknown: 10.0.0.5 withheld, 10.0.0.6 withheld, ::1 withheld"
  })
}

test "an IPv6 address is read the same with a colon after its port" {
  with_setup(two_lists, () => {
    expect fate_of("connect to fd12:3456:789a:1:a:b:c:5:443: Connection refused")
      == "unknown: fd12:3456:789a:1:a:b:c:5 withheld"

    public =
      "connect to 2001:db8:1:2:3:4:5:6:443: refused, and to 2001:db8:1:2:3:4:5:7:51234: reset"
    expect fate_of(public) == "unknown: 2001:db8:1:2:3:4:5:6, 2001:db8:1:2:3:4:5:7"

    marked = "unknown: 2001:db8:1:2:3:4:5:6 withheld"
    expect fate_of("connect to 2001:db8:1:2:3:4:5:6:443: refused", confidential) == marked
    expect fate_of("2001:db8:1:2:3:4:5:6") == marked
  })
}

test "no piece of a private IPv6 address is taken from after a Windows path" {
  with_setup(two_lists, () => { expect fate_of(`C:\x\a.exe\nfd12:3456::1`) == "unknown: " })
}

// ## Private URLs

test "nothing is taken from a private URL but its host" {
  with_setup(Setup {}, () => {
    session = "https://wiki.corp.example/login;jsessionid=44d88612fea8a8f36de82e1278abb02f"
    expect fate_of(session) == "unknown: wiki.corp.example withheld"

    search = "See https://siem.corp.example/app#/?cols=a,b&query='ann.lee' about evil.example"
    expect fate_of(search) == "unknown: siem.corp.example withheld, evil.example"

    fragments =
      "https://wiki.corp.example#secret.project https://evil.example#@good.example 203.0.113.9#53"
    expect fate_of(fragments) == "unknown: wiki.corp.example withheld, evil.example, 203.0.113.9"
  })
}

test "a mark makes a URL private in its own case, and after a restart" {
  with_setup(Setup {}, () => {
    own = "hxxps://deal.merger[.]example/a,price.list http://10.0.0.5:8080/a|ann.lee"
      + " hr.corp.example?who=a;bob.smith"
    expect fate_of(own, `,"confidential_names":["merger.example"]`)
      == "unknown: deal.merger.example withheld, 10.0.0.5 withheld, hr.corp.example withheld"

    later = `{"url":"https://merger.example/a,price.list","dst":"evil.example"}`
      + " <https://go.corp.example/r;ann.lee?to=https://bad.example/x,bob.smith>203.0.113.9"
    expect fate_of(later)
      == "unknown: merger.example withheld, evil.example, go.corp.example withheld, "
        + "bad.example, 203.0.113.9"
  })
}

test "outside a private URL, a log's columns are still divided" {
  with_setup(Setup {}, () => {
    columns = "https://good.example/a,evil.example pc-7.corp.example,bad.example"
      + " 10.0.0.5/51234,203.0.113.9/443 https://wiki.corp.example;192.0.2.7"
    expect fate_of(columns)
      == "unknown: good.example, evil.example, pc-7.corp.example withheld, "
        + "bad.example, 10.0.0.5 withheld, 203.0.113.9, "
        + "wiki.corp.example withheld, 192.0.2.7"
  })
}

test "a URL's path isn't sent if it's written with backslashes" {
  with_setup(two_lists, () => {
    expect fate_of(`https://wiki.corp.example\people\ann.lee src=//hr.corp.example/a,bob.lee`)
      == "unknown: wiki.corp.example withheld, hr.corp.example withheld"
  })
}

// ## Users, passwords and paths

test "a password's dividers don't get its user's name sent" {
  with_setup(Setup {}, () => {
    text = "https://ann.lee:[REDACTED]@wiki.corp.example/ ftp://bob.lee:p;w@files.example"
      + " https://evil.example,ann@a.example https://bad.example:8080,ann@b.example"
    expect fate_of(text)
      == "unknown: wiki.corp.example withheld, files.example, evil.example, "
        + "a.example, bad.example, b.example"
  })
}

test "an indicator is found in front of a mail address" {
  with_setup(two_lists, () => {
    for text in [
      "ip=203.0.113.9&user=bob@good.example", "攻击者从203.0.113.9登录了bob@good.example的邮箱",
    ] {
      expect fate_of(text) == "malicious: 203.0.113.9 not_needed, good.example not_needed"
    }

    for text in [
      "from=ann@evil.example&to=bob@good.example", "ann@evil.example、bob@good.example",
    ] {
      expect fate_of(text) == "malicious: evil.example not_needed, good.example not_needed"
    }
  })
}

test "an indicator is found after a slash that begins no path" {
  with_setup(two_lists, () => {
    for text in [
      "background:url(//evil.example/a.png)",
      "<script src=//evil.example/a.js>",
      "subject=/C=US/O=Acme/CN=evil.example",
      "2027/01/08にevil.exampleへ接続",
      "https:/evil.example/a",
    ] {
      expect fate_of("good.example {text}")
        == "malicious: good.example not_needed, evil.example not_needed"
    }

    expect fate_of(`good.example \\203.0.113.9@80\a\b.dll`)
      == "malicious: good.example not_needed, 203.0.113.9 not_needed"
  })
}

test "users' names, passwords and paths stay unsent" {
  with_setup(two_lists, () => {
    users = "x=1&user=ann.lee@a.example 登录了bob.lee@b.example的邮箱"
      + " bounce+ann.lee=corp.example@c.example https://ann.lee:p&w=x@d.example/"
    expect fate_of(users) == "unknown: a.example, b.example, c.example, d.example"

    paths = "/home/ann.lee/notes /var/www//ann.lee/a https://e.example/a//ann.lee?cn=bob.lee"
      + " https://f.example/?ip=192.0.2.7&user=bob@a.example"
    expect fate_of(paths) == "unknown: e.example, f.example"
  })
}

test "a name that could be a person's is sent, unless its key shows it to be a user or a password" {
  text = "name=ann.lee&to=bob@a.example user=bob.lee&pass=pass.word&to=bob@b.example"
    + " /O=Acme/CN=carl.lee"
  with_setup(Setup {}, () => {
    expect fate_of(text) == "unknown: ann.lee, a.example, b.example, carl.lee"
  })
}

// ## Raw mail

test "a withheld name is read whole in raw mail, and other text as it stands" {
  with_setup(Setup {}, () => {
    mail = "<a href=3D\"https://payroll.corp.exa=\nmple/a,ann.lee\"> host=3Dcorp.example"
      + " db.prod=2Ecorp=2Eexample hr.co=\r\nrp.example to=3dprint.example key=xyz=\nevil.example"
    expect fate_of(mail)
      == "unknown: payroll.corp.example withheld, corp.example withheld, db.prod.corp.example withheld, "
        + "hr.corp.example withheld, 3dprint.example, evil.example"
  })
}
