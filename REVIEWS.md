# Reviews

## 2027-01-08, at 09701cf
I ran the built worker against fake services that record each request. I tried real log formats,
Chinese and Japanese prose, parents beside secrets and small quotas, bad lines among good ones, extreme
times, odd and slow replies, megabytes of repeated text, and cases of up to 80,000 names. I also cut,
removed, linked and shared the state folder, and piped the worker into itself. In 48 kills and SIGTERMs
while busy, no reported case lost its summary, no quota was exceeded and no secret's parent was sent.

### Bugs, worst first
Unless it says otherwise there's one service, with trust 200 and ample quota. It calls `203.0.113.9`
and names with `evil` in them malicious, and all else harmless.

**1. A confidential case's name is sent if a Chinese sentence ends with it.**
- Input: `目标是 merger.example。CEO已知情` with `"confidential":true`, and then an ordinary case
  with `merger.example`.
- Right: nothing is sent. README.md has a confidential case mark a domain that punctuation sets off,
  and NOTES.md says that `。` counts both as a dot and as a sentence's end.
- Seen: the service got `/domain/merger.example`. So it did after `目标是merger.example。3天后公布`, and
  `连接到203.0.113.9。5分钟后断开` lets its address out in the same way. With a space after the `。` the
  name is withheld.

**2. Seven of a private IPv6 address's eight groups are sent if a port and a colon follow it.**
- Input: `connect to fd12:3456:789a:1:a:b:c:5:443: Connection refused`.
- Right: `fd12:3456:789a:1:a:b:c:5` is withheld, as it is without the last colon. Private addresses
  are never sent.
- Seen: the service got `3456:789a:1:a:b:c:5:443`, and the case was `harmless`. A public address is
  misread too, so the wrong one is judged. And after a confidential
  `connect to 2001:db8:1:2:3:4:5:6:443: refused`, a later case sent `2001:db8:1:2:3:4:5:6`.

**3. A malicious case is called harmless if a mail address or a slash stands near its indicator.**
- Input: each of these, as a case's text.

      ip=203.0.113.9&user=bob@good.example
      from=ann@evil.example&to=bob@good.example
      攻击者从203.0.113.9登录了bob@good.example的邮箱
      ann@evil.example、bob@good.example
      good.example background:url(//evil.example/a.png)
      good.example <script src=//evil.example/a.js>
      good.example subject=/C=US/O=Acme/CN=evil.example
      good.example 2027/01/08にevil.exampleへ接続

- Right: `malicious`. The bad indicator isn't in a user's name, a URL's path or a file's path.
- Seen: each report is `harmless`, lists only `good.example`, and has no `unread_link`.

**4. An address or a hash with a dotted ending is neither checked nor marked.**
- Input: tcpdump's `IP 203.0.113.9.4444 > 192.0.2.7.53: A? good.example.`, or `good.example HASH.zip`
  or `good.example HASH.apk`, where HASH is a SHA-256 on a malicious list.
- Right: `malicious`, as `good.example HASH.exe` is. The worker is there to find addresses and hashes.
- Seen: `harmless`, with only `good.example` listed and no warning. After a confidential case with
  such an address or with `HASH.zip`, a later case sent the bare address or hash.

**5. A harmless parent can make its case, or the name under it, look safer.**
- Input: with a quota of 2 calls, `www.good.example evil.example` and `"parents":true`.
- Right: `malicious`, as it is without `parents`. That's the ticket's first "must hold", and rule 15.
- Seen: `unknown`. The calls went to `www.good.example` and its parent, and `evil.example` was
  `quota_exhausted`. Likewise with two cases, `a.host.example` and `evil.host.example`, the second
  name goes from `malicious` to `unknown` beside its own harmless parent. If the owner meant the rule
  only for how verdicts add up, it needs rewording instead.

**6. Following up a large case takes minutes where seconds would do.**
- Input: one case with the 80,000 names `n0.example` to `n79999.example`, `"deadline_seconds":1` and
  `"follow_seconds":1000`. The service answers at once, and has `max_parallel` 32.
- Right: about the 8 s that the same calls take when they're made before the report.
- Seen: 149 s. With 10,000 names it takes 5 s, and with 40,000 it takes 49 s.

### Gaps for the owner to decide
I saw each of these. They look deliberate, but could hurt.
- **A misspelled `confidential` marks nothing.** A line with `"confidental":true` is rejected, and the
  next case that has its names sends them.
- **A missing marks.json lifts every mark without a word,** though the folder's other files are there.
  So does one that's a broken link. One that's cut short does stop the worker.
- **A confidential case's parent may be a public ending.** With `parents`, `www.target.ne.jp` marks
  `ne.jp`, so `evil.ne.jp` is withheld from every later case, for good. A reverse lookup's name marks
  `in-addr.arpa`.
- **The parent of a withheld name may be sent.** With the word `falcon` internal,
  `falcon.target.example` sends `target.example`.
- **`max_attempts` doesn't ride out every outage.** At 20, a single 401, or a 200 with a maintenance
  page, ends a follow-up at once as `settled` and `unknown`.
- **A link with odd slashes is neither read nor flagged.** Beside `good.example`,
  `http:/\evil.example/a` and `https:/evil.example/a` are `harmless`, though a browser can follow them.
- **`。` joins a name to the next sentence in an ordinary case.** With `bad.example` on a malicious
  list, `访问了bad.example。EDR已拦截` is judged as `bad.example.edr`, and the list misses it.

The limits that the owner has already accepted are as README.md gives them. With `corp.example`
internal, `db.prod.<env>.corp.example`, `ann=40corp.example`, `https://wiki.corp.example/?q="ann.lee"`
and `https://ann.lee:80;x@a.example` each send a piece. `https://good.example=2Eevil=2Eexample/` and
`https://good.example!.恶意.cn/` are `harmless`.
