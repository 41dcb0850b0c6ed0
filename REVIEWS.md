# Reviews

## 2027-01-08, at 09701cf
I ran the built worker against fake services that record each request. I tried real log formats,
Chinese and Japanese prose, parents beside secrets and small quotas, bad lines among good ones, extreme
times, odd and slow replies, megabytes of repeated text, and cases of up to 80,000 names. I also cut,
removed, linked and shared the state folder, and piped the worker into itself. In 48 kills and SIGTERMs
while busy, no reported case lost its summary, no quota was exceeded and no secret's parent was sent.

### Bugs, worst first
Unless it says otherwise there's one service, with trust 200 and ample quota. It calls `203.0.113.9`
and names with `evil` in them malicious, and all else harmless.

**1. A confidential case's name is sent if a Chinese sentence ends with it.**
- Input: `目标是 merger.example。CEO已知情` with `"confidential":true`, and then an ordinary case
  with `merger.example`.
- Right: nothing is sent. README.md has a confidential case mark a domain that punctuation sets off,
  and NOTES.md says that `。` counts both as a dot and as a sentence's end.
- Seen: the service got `/domain/merger.example`. So it did after `目标是merger.example。3天后公布`, and
  `连接到203.0.113.9。5分钟后断开` lets its address out in the same way. With a space after the `。` the
  name is withheld.

**2. Seven of a private IPv6 address's eight groups are sent if a port and a colon follow it.**
- Input: `connect to fd12:3456:789a:1:a:b:c:5:443: Connection refused`.
- Right: `fd12:3456:789a:1:a:b:c:5` is withheld, as it is without the last colon. Private addresses
  are never sent.
- Seen: the service got `3456:789a:1:a:b:c:5:443`, and the case was `harmless`. A public address is
  misread too, so the wrong one is judged. And after a confidential
  `connect to 2001:db8:1:2:3:4:5:6:443: refused`, a later case sent `2001:db8:1:2:3:4:5:6`.

**3. A malicious case is called harmless if a mail address or a slash stands near its indicator.**
- Input: each of these, as a case's text.

      ip=203.0.113.9&user=bob@good.example
      from=ann@evil.example&to=bob@good.example
      攻击者从203.0.113.9登录了bob@good.example的邮箱
      ann@evil.example、bob@good.example
      good.example background:url(//evil.example/a.png)
      good.example <script src=//evil.example/a.js>
      good.example subject=/C=US/O=Acme/CN=evil.example
      good.example 2027/01/08にevil.exampleへ接続

- Right: `malicious`. The bad indicator isn't in a user's name, a URL's path or a file's path.
- Seen: each report is `harmless`, lists only `good.example`, and has no `unread_link`.

**4. An address or a hash with a dotted ending is neither checked nor marked.**
- Input: tcpdump's `IP 203.0.113.9.4444 > 192.0.2.7.53: A? good.example.`, or `good.example HASH.zip`
  or `good.example HASH.apk`, where HASH is a SHA-256 on a malicious list.
- Right: `malicious`, as `good.example HASH.exe` is. The worker is there to find addresses and hashes.
- Seen: `harmless`, with only `good.example` listed and no warning. After a confidential case with
  such an address or with `HASH.zip`, a later case sent the bare address or hash.

**5. A harmless parent can make its case, or the name under it, look safer.**
- Input: with a quota of 2 calls, `www.good.example evil.example` and `"parents":true`.
- Right: `malicious`, as it is without `parents`. That's the ticket's first "must hold", and rule 15.
- Seen: `unknown`. The calls went to `www.good.example` and its parent, and `evil.example` was
  `quota_exhausted`. Likewise with two cases, `a.host.example` and `evil.host.example`, the second
  name goes from `malicious` to `unknown` beside its own harmless parent. If the owner meant the rule
  only for how verdicts add up, it needs rewording instead.

**6. Following up a large case takes minutes where seconds would do.**
- Input: one case with the 80,000 names `n0.example` to `n79999.example`, `"deadline_seconds":1` and
  `"follow_seconds":1000`. The service answers at once, and has `max_parallel` 32.
- Right: about the 8 s that the same calls take when they're made before the report.
- Seen: 149 s. With 10,000 names it takes 5 s, and with 40,000 it takes 49 s.

### Gaps for the owner to decide
I saw each of these. They look deliberate, but could hurt.
- **A misspelled `confidential` marks nothing.** A line with `"confidental":true` is rejected, and the
  next case that has its names sends them.
- **A missing marks.json lifts every mark without a word,** though the folder's other files are there.
  So does one that's a broken link. One that's cut short does stop the worker.
- **A confidential case's parent may be a public ending.** With `parents`, `www.target.ne.jp` marks
  `ne.jp`, so `evil.ne.jp` is withheld from every later case, for good. A reverse lookup's name marks
  `in-addr.arpa`.
- **The parent of a withheld name may be sent.** With the word `falcon` internal,
  `falcon.target.example` sends `target.example`.
- **`max_attempts` doesn't ride out every outage.** At 20, a single 401, or a 200 with a maintenance
  page, ends a follow-up at once as `settled` and `unknown`.
- **A link with odd slashes is neither read nor flagged.** Beside `good.example`,
  `http:/\evil.example/a` and `https:/evil.example/a` are `harmless`, though a browser can follow them.
- **`。` joins a name to the next sentence in an ordinary case.** With `bad.example` on a malicious
  list, `访问了bad.example。EDR已拦截` is judged as `bad.example.edr`, and the list misses it.

The limits that the owner has already accepted are as README.md gives them. With `corp.example`
internal, `db.prod.<env>.corp.example`, `ann=40corp.example`, `https://wiki.corp.example/?q="ann.lee"`
and `https://ann.lee:80;x@a.example` each send a piece. `https://good.example=2Eevil=2Eexample/` and
`https://good.example!.恶意.cn/` are `harmless`.

## 2027-01-08, second review, at d19ac37
The code hasn't changed, so bugs 1 to 6 stand, and the numbers go on from there. I looked where the
first review didn't: restarts with input waiting, compatibility characters, the setup and the lists at
odd spellings and large sizes, marks on damaged lines, and the HTTP client.

I found nothing wrong with redirects, idle connections, 1,500 parallel calls, a hung service beside a
good one, misspelled settings, or a list of 2 million lines. No reply got an indicator into the log.
In 90 s of 18,000 mixed cases and two flaky services, memory stayed under 8 MB, the quota held, and
every supplement and summary agreed with what its case had been told.

### Bugs, worst first
The service is as in the first review.

**7. At a restart, follow-ups go ahead of the marks and cases in a long input.**
- Input: run a case with `merger.example` and `"follow_seconds":86400` under a quota of 0 calls. Give
  the service quota, and restart with a file of 1,500 cases whose text is `nothing here`, and then one
  with `"confidential_names":["merger.example"]`.
- Right: nothing is sent. NOTES.md has the worker wait up to 0.1 s "so that the marks and cases
  already there come first".
- Seen: the service got `merger.example` within 0.02 s of the start, in 10 runs of 10, and so it did
  from a pipe. With 1,000 cases in front it never did. Likewise, with a quota of 1, a follow-up took
  the call from an urgent `evil.example` behind 5,000 cases, which was `unknown` and `quota_exhausted`.

**8. A link with a Turkish `İ` is judged as the domain that it imitates.**
- Input: `https://mİcrosoft.example/login` (U+0130), with `xn--microsoft-6jf.example` on a malicious
  list. That's the name in Punycode, as Python's `idna` codec confirms.
- Right: `malicious`, or at least an unread link. International domains are looked up as Punycode.
- Seen: `harmless`, with only `microsoft.example` listed and no `unread_link`. The list fails the other
  way too: the entry `mİcrosoft.example` makes the real `microsoft.example` `malicious`.

**9. A circled number, a footnote's number or `™` becomes part of the name beside it.**
- Input: `①10.0.0.5 ②corp.example`, with `corp.example` internal. Japanese and Chinese reports often
  number their lists in this way.
- Right: both are withheld. NOTES.md does read compatibility forms as plain characters, but it also
  says that symbols set a confidential name off, and a list's number is no part of an address.
- Seen: the service got `110.0.0.5` and `2corp.example`. `db.corp.example™` sends `db.corp.exampletm`.
  After a confidential `①merger.example`, `merger.example¹` or `merger.example™`, a later case sent
  `merger.example`, though not after `merger.example®`. And `①203.0.113.9 ②evil.example` is
  `harmless`, as is `203.0.113.9¹` beside `good.example`.

**10. A confidential case doesn't mark the domain that an archive is named for.**
- Input: a confidential `/backup/merger.example.tar.gz`, and then an ordinary `merger.example`.
- Right: nothing is sent. NOTES.md says that it "marks what a file in a path is named for", and it
  does for `/backup/merger.example.sql`.
- Seen: the service got `merger.example`. So it did with the endings `.zip`, `.sql.gz`, `.pem` and
  `.log.1`.

**11. A WebDAV share's host, or an IPv6 address with something joined to it, isn't checked.**
- Input: each of these, with `2001:db8::9` on a malicious list.

      good.example rundll32 \\evil.example@SSL\DavWWWRoot\a.dll
      good.example \\203.0.113.9@80\a\b.dll
      good.example 2001:db8::1-2001:db8::9
      good.example 2001:db8::9:https
      good.example 2001:db8::9-related

- Right: `malicious`, as `\\evil.example\a\b.dll` and `203.0.113.9-related` are. In a share, what's
  before the `@` is the host, and not a user.
- Seen: each is `harmless`, lists only `good.example`, and has no warning. After a confidential case
  with that range, a later case sent both of its addresses.

**12. A blocklist query gives away a private or marked address.**
- Input: `5.0.0.10.zen.spamhaus.org 7.100.51.198.zen.spamhaus.org`, as in a mail server's DNS log,
  with `198.51.100.7` marked.
- Right: both are withheld, as `5.0.0.10.in-addr.arpa` is. NOTES.md withholds "a name that spells out
  a private or marked address".
- Seen: both were sent. So was `fd00--5.ipv6-literal.net`, which is how a share spells `fd00::5`.

**13. Many internal networks make a burst of cases take minutes.**
- Input: 50,000 networks of size /24 in `internal`, no services, and 20,000 cases at once, each with
  ten random addresses and `"deadline_seconds":5`.
- Right: about the 1.5 s that it takes when the same networks are on a list.
- Seen: 116 s, and half of the reports came after 68 s. It takes 7 s with 2,000 networks, and 44 s
  with 16,000.

### Gaps for the owner to decide
I saw each of these. They look deliberate, or fall under a stated limit, but could hurt.
- **An urgent case inherits a routine one's failures.** A second after a lookup was given up, with the
  service well again, an urgent case with ten minutes to spare got `failed` at once and no call. Its
  day's follow-up ended as `settled` there and then. With `max_attempts` at 20, an urgent case's 10 s
  ran out during a follow-up's wait to retry.
- **No parallel call is kept for urgent cases.** Four slow calls for a routine case that had already
  been reported left an urgent one `not_asked` at its deadline.
- **A wrong port or token spends the day's quota in seconds.** Refused connections count though the
  service never saw them, and a 401 doesn't pause it. Correcting the `url` gives none of it back.
- **A confidential case that's split over lines marks too little.** If it's pretty-printed, or has a
  raw line break in its text, it's rejected, but a name on another line than `confidential` is later
  sent. So is one in a case that's written in UTF-16.
- **A network in a case's text counts as its first address.** `203.0.113.0/24` is `harmless` though
  `203.0.113.9` is malicious, and in a confidential case it leaves `203.0.113.7` to be sent.
- **Some links lead elsewhere and aren't flagged.** `https://good.example／@evil.example/`, with a
  full-width slash, is `harmless`. `http://010.010.010.010/` is 8.8.8.8 to a browser, but is judged as
  `10.10.10.10`, so it's `harmless` if your own network is on a trusted list.
- **Queries and rules are misread.** `LIKE '%203.0.113.9%'` is judged as `3.0.113.9`, and
  `'%192.168.1.5%'` sends `2.168.1.5`. `\bcorp\.example\b` sends `bcorp.example`, and rsyslog's
  `#012corp.example` sends `012corp.example`.
- **A leading `_` is dropped from a case's name, but not from a list's.** So the entry
  `_dmarc.bad.example` misses that very name.
- **If nobody reads standard error, the reports stop.** After about 1,500 failed calls had filled its
  pipe, two cases still had no report 5 s after their deadlines.
