// What a mark or a confidential case keeps inside. spellings.tests tries many more spellings.
import server/scenarios { Peers, run_command, write_file }
import ./exact_output { check_run, rejection, report, unknown, withheld }
import ./fake_services { FakeServices, asked, two_services }
import ./harness {
  Setup, case_line, command, confidential, digest, fate_of, fates, output_of, two_lists, with_setup,
}

with scenarios
with Peers = FakeServices {}

test "a mark keeps a name inside, for the other cases too" {
  with_setup(two_services, () => {
    input = case_line("C-1", "www.secret.test DB.corp[.]test 10.0.0.1 evil.test")
      + case_line("C-2", "secret.test listed.test", more: confidential)
    expect digest(run_command(command, input: input).stdout) == ["C-2 malicious", "C-1 malicious"]
    expect asked() == ["alpha evil.test"]
  })
}

test "a rejected line's marks hold" {
  with_setup(Setup {}, () => {
    check_run(
      [
        "\n",
        case_line("CB", "merger.example", 0, confidential),
        case_line("CC", "", 0.5, `,"confidential_names":["deal.example","two words"]`),
        case_line("CD", "merger.example www.deal.example other.example", 1),
      ],
      [
        rejection(2, "CB", `"deadline_seconds": must be more than 0`),
        rejection(3, "CC", `"two words" isn't a name, an address, a network or a hash`),
        report("CD", [
          withheld("merger.example"),
          withheld("www.deal.example"),
          unknown("other.example"),
        ]),
      ],
      exit_code: 1,
    )
  })
}

test "an address that was saved as a mark in its compatible spelling is withheld in both" {
  mark = each(`{"name":"::cb00:7109"}`, `{"network":"::cb00:7100/120"}`)
  with_setup(Setup {}, () => {
    write_file("state/marks.json", `{"marks":[` + "{mark}]}")
    expect fate_of("::203.0.113.9 203.0.113.9 ::cb00:7109:443 203.0.114.9")
      == "unknown: 203.0.113.9 withheld, ::cb00:7109:443 withheld, 203.0.114.9"
  })
}

test "a mark that hides only an address's compatible spelling keeps that inside" {
  marking = `,"confidential_names":["` + each("::/0", "::/96", "cb00") + `"]`
  with_setup(Setup {}, () => {
    expect fate_of("http://[::203.0.113.9]/a,ann.lee 203.0.113.10", marking)
      == "unknown: ::cb00:7109 withheld, 203.0.113.10"
  })
}

// ## Confidential cases

test "a confidential case marks even what follows a private URL's comma" {
  with_setup(Setup {}, () => {
    input = case_line("G", "https://wiki.corp.example/a,secret.example", more: confidential)
      + case_line("H", "secret.example")
    expect fates(output_of(input)) == [
      "unknown: wiki.corp.example withheld, secret.example withheld",
      "unknown: secret.example withheld",
    ]
  })
}

test "a confidential case marks what's in its URLs and in any script, but doesn't list it" {
  with_setup(Setup {}, () => {
    md5 = "44d88612fea8a8f36de82e1278abb02f"
    secret = "https://a.example/file/{md5}?ip=203.0.113.9#d=merger.example 中文.test"
    expect fate_of(secret, confidential) == "unknown: a.example withheld"
    expect fate_of("{md5} 203.0.113.9 merger.example xn--fiq228c.test 203.0.113.10")
      == "unknown: {md5} withheld, 203.0.113.9 withheld, merger.example withheld, "
        + "xn--fiq228c.test withheld, 203.0.113.10"
  })
}

test "a confidential case marks an address or a hash that has a dotted ending" {
  hash = "ab".repeat(32)
  with_setup(two_lists, () => {
    marked = "unknown: 192.0.2.8 withheld, {hash} withheld"
    expect fate_of("IP 192.0.2.8.4444 > gw {hash}.zip", confidential) == marked
    expect fate_of("192.0.2.8 {hash} other.example") == "{marked}, other.example"
  })
}

test "a confidential case marks what stands before a full stop, and lists what it did" {
  with_setup(two_lists, () => {
    expect fate_of("目标是 merger.example。CEO已知情", confidential)
      == "unknown: merger.example.ceo withheld"
    expect fate_of("目标是deal.example。3天后公布 连接到192.0.2.7。5分钟后断开", confidential)
      == "unknown: "
    expect fate_of("merger.example deal.example 192.0.2.7 other.example")
      == "unknown: merger.example withheld, deal.example withheld, 192.0.2.7 withheld, other.example"
    expect fate_of("bad.example。EDR") == "unknown: bad.example.edr"
  })
}
