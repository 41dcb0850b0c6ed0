# Notes

## Open questions about the spec
- May a domain in front of a mail address be sent when it could be a person's name? Nothing tells
  `从evil.example登录了bob@good.example` from `用户ann.lee登录了bob@good.example`, nor a server's
  `/CN=evil.example` from a person's `/CN=ann.lee`. For now they're all sent.
- Should `203.10.113.9.80` give its address? Its last four numbers spell a private one, so for now
  it's a withheld name, and gives nothing.
- At a restart, do the follow-ups of that run's own cases wait for its input too? They do for now,
  as rule 17 has it, but only if the run took up a saved follow-up.

## Rules that must always hold
1. Nothing that's marked confidential or is under an internal domain is ever sent outside, however
   it's spelled and whichever case mentions it.
2. A timeout or an exhausted quota is reported as unknown, and never makes anything look harmless.
3. No service gets more calls than its quota allows, and every retry counts.
4. Routine cases never spend the calls that are reserved for urgent ones.
5. No call is wasted: cases share a lookup, and asking stops once the remaining answers couldn't
   change the verdict.
6. Every case gets one report, by its deadline, and a supplement if a late answer changes a verdict.
7. Nothing is sent outside because it stood in a private URL's path, query or fragment, except
   another URL's host.
8. What stands before or after a private URL is still found.
9. A case with an unread link is never called harmless.
10. What a confidential case marks is never sent, whichever case mentions it later.
11. Once a followed case is reported, no restart or crash loses its summary or a change of its
    verdicts.
12. A follow-up never spends a reserved call, or goes ahead of an unreported case.
13. A follow-up never sends what has since been marked or made internal.
14. A case's text is never saved.
15. As verdicts add up, a harmless parent never makes the name under it, or its case, look safer.
    Its lookup may use up quota like any other.
16. A case that doesn't ask for parents has just the indicators that are found in its text.
17. At a restart, the marks and cases that are waiting come before any follow-up's call, for up to a
    minute.
18. What a confidential case names is never sent, whatever punctuation or port follows it.
19. Finding what stands beside a user's name, a password, a path or a secret sends no piece of it.
    README.md gives the limits, where the text can't show which is which.

## Other rules

### Finding indicators
- Of a URL or a mail address only the host is looked up, since the rest may be an internal host's secrets. So nothing is taken from after `host/` until the URL ends, except the host of another URL.
- In a URL with a scheme, an escaped `/`, `\`, `?` or `#` ends the host as a plain one does, unless it's in the user or the password: `https://ann:p%2Fss@a.example` gives `a.example`. An escaped `://` always begins another URL.
- Escapes (`%2E`, `\x2e`, `\u002e` and `&#46;`) are decoded, even in a disguise, and a terminal's colors are dropped. In a Windows path `\x` and `\u` aren't escapes.
- Mail's `=3D` and `=2E` count in either case, and so does a break that a log has written as `=\n` or `=\r\n`. A withheld name is always read whole if one of these stands inside a disguise or an escape in it.
- A URL's password runs to the last `@` before its path, and its user may be a mail address. An empty port, or a number above 65535, is a password. An IPv6 address's colon begins none.
- Putting a password or a name in raw mail together gets nothing sent that the pieces wouldn't. So `https://ann:p;%2Fw@a.example` gives no host, and is an unread link.
- `https:/` is a disguise of `https://`, so it may be a private URL or an unread link. After `src=//` and the like, the host is one word, as it is inside a private URL.
- A date's numbers have one or two digits, or are a year from 1900 to 2099. What follows one may be a file's path too, so its addresses and hashes count. So do those on a share that begins a value, as in `image=\\fs.example\HASH.exe`.
- A dotted word is a domain unless it ends like a file's name, so a bare `ann.lee` is looked up.
- A name is taken whole or not at all. One whose last label can't be a top-level domain, such as `db.prod.k8s`, is skipped.
- An address may be followed by a dot and a port of up to 65535, so `1.2.3.4.5` gives `1.2.3.4`. A hash may be followed by one dotted ending or `.tar.gz`, and comes before any domain that the whole gives. `。` isn't such a dot.
- No address or hash is cut in that way from a withheld name, unless it's withheld itself. So `7.10.0.0.5`, which spells out a private address, gives nothing.
- A name ends where prose may begin, so `evil.test-related` gives `evil.test`. But nothing is cut from a name that's withheld when its case is taken in, such as `db.acme-corp` or `db.corp.中国`. It's skipped.
- What a wildcard or a placeholder joins to the front of a withheld name is skipped too, as in `db.prod.*.corp.example`. Those are `*`, `$`, `%`, a `?` before a dot, and `[]`, `{}` or `()` with no dot inside.
- A log's `\n`, `\r` or `\t` leaves its letter to a name that's withheld only with it, as in `CORP\nasa.example`.
- International domains are looked up as Punycode. In a case's text, one in a script with no capitals, such as Chinese or Arabic, is recognized only in its `xn--` form.
- An IPv6 address that wraps an IPv4 one counts as that address, and `010.0.0.1` is decimal. The wrappings are `::ffff:0:0/96`, NAT64, 6to4 and the compatible `::/96`, except for `::` and `::1`.
- A compatible address that's withheld only in its IPv6 spelling, as under a mark of `::/8`, keeps that spelling and stays inside.
- If labels or a port could be part of an IPv6 address, as in `db:fd00::1`, the reading whose first group has four digits wins. A colon after the address or its port changes nothing.
- If what's joined to a withheld IPv6 address would get its other groups read as an address, as in `nfd12:3456::1`, that's skipped.
- A case with no indicators is unknown. Two cases with the same id are separate cases.

### Unread links
- A link's scheme may have brackets in it, and `x`, `*`, `_` or `-` for its t's. Prose may run into it, as in `herehttps://`. A bare `https://` is an unread link.
- The indicator that counts is the host's first name, so `https://恶意.cn、good.example` is unread. Any run of `.`, `-` and `_` joins, unless it has `..` in it.
- A backslash in a user is plain even if it begins an escape, as in `a.example\x41@`, since a browser ends the host there. That leaves out an escape for `:`, `/`, `@` or white space.
- A supplement has no `unread_link` field.

### Private URLs
- A domain with a port, as in `hr.corp.example:8443/a`, is a URL with no scheme too. A share, such as `\\fs.corp.example\a`, isn't a URL.
- A private URL with no scheme may begin within a path or a query, as in `https://good.example/?to=hr.corp.example/a,ann.lee`. So a folder that's named for an internal host, as in `/var/www/wiki.corp.example/a,evil.example`, hides what follows it too.
- A host that isn't an indicator, as in `http://intranet/` or `db.corp.k8s/`, makes its URL private only if it's internal or marked.
- The host of a URL inside a private one is one word, and ends at `&`. If anything but a port follows its colon, it may be a user's name, and is skipped.
- Compatibility forms are read as the plain characters, so a full-width `＜` ends a URL, and so does a lone accent such as `´`, which becomes a space and a combining accent.

### Confidentiality
- A mark holds for every case from then on, and nothing lifts it. It can't recall a lookup that an earlier case has already sent.
- A marked or internal name also hides any name that has it between punctuation, such as `corp.example.evil.example`, but not `notcorp.example`. An international name is compared as people read it too, so `münchen-corp.example` is hidden.
- A name that spells out a private or marked address is withheld too, as `10.0.0.5.https`, `5.0.0.10.in-addr.arpa`, `::a00:5:443` and `ip-10-0-0-5.ec2.internal` are, and so is an attacker's `10.0.0.5.evil.example`. With `-` or `_` it takes just four numbers in a row, since more may be a date.
- A mark, in a case or in `internal`, is one name, address, hash or network, or a URL or a mail address, which marks its host. Anything else is refused, such as a list, a range or a pattern other than a leading `*.`.
- A network is an address and a prefix length or a netmask, with a `/` between them.
- An IPv6 network that wraps an IPv4 one counts as that network, in a mark or on a list. A translator's whole prefix, such as `64:ff9b::/96`, hides no IPv4 address.
- A confidential case marks a dotted word wherever it stands, so `ann.lee@a.example` marks `ann.lee` too. Symbols set a name off as punctuation does, `。` counts both as a dot and as a sentence's end, and `CORP\nasa.example` marks the name with its `n` and without, even in a Windows path.
- It marks what stands before a `。`, whatever follows, and a domain before a dot and a number or a common port's name, as in `merger.example.443` and `merger.example.https`. It marks any address or hash that a name spells out, as `203.0.113.9.https` does.
- It marks an IPv6 address whatever is joined to it, and also without any last groups that could be a port. So `2001:db8::1:443` marks `2001:db8::1` too.
- It also marks what a file in a path is named for, as in `/HASH.zip`, `/203.0.113.9.zip` and `/merger.example.html`.
- What may be either a password or a column is marked, in a confidential case and in a refused mark.
- A confidential case's report lists raw mail as it stands, since none of its pieces would be sent.
- Only the two fields mark a case. Words in its text, such as "TLP:RED", don't.
- A mark takes effect when its line is taken in, even for lookups that are already queued, and is on the disk before its case is reported.
- A rejected line's marks hold too, even if it isn't JSON, so long as the field's name is spelled right and is in double quotes. If it's `confidential`, all of its fields count as its text. Of a refused mark, the networks and the indicators hold, but single words don't.
- A name that's marked while it waits is shown as `withheld` once its turn comes or another case mentions it. Until then a report gives the reason that it was waiting.
- A withheld service counts as a missing answer, so a list has to outweigh all the services to make an internal name harmless.
- The log never names an indicator.

### Parents
- Only a name that the report lists gives a parent. So the extra names that a confidential case marks give none, and a parent never makes a link count as read.
- A rejected confidential line marks its parents too, unless its `parents` is missing or begins as false, null, no or 0 does.
- A parent is *cut from a secret* if, in each of the case's names that gives it, a marked or internal name runs across the dot before it. One that begins with a number counts as cut from any withheld address that the name spells out.
- No call starts for a case's parent that's cut from a secret, even if the mark comes later or the worker restarts. That doesn't mark the parent, so another case may still look it up.
- A case doesn't wait for such a parent, even if a call is under way, but gets the answers that the shared lookup has or brings. If the mark comes while it waits, it stops when the parent's turn comes.

### Spending calls
- Each indicator has its own verdict, and asking stops for each by itself. One malicious indicator doesn't stop the lookups for the rest of its case.
- An indicator's answers are reused for `remember_seconds` from the first of them, with or without a restart. A later case starts afresh, and its answers bring the earlier ones no supplement, unless they share a follow-up's lookup.
- The reserve is the last calls of a quota, whoever spent the others, so urgent calls don't come out of it first.
- A deadline is counted from when the worker takes the case in. After it, no call starts for that case, except by its follow-up.
- An indicator goes to one service at a time, the most trusted first and then the quickest. One that's out of quota or waiting to retry doesn't hold up the next.
- A service stops waiting for the others after half of the time it can spare (the case's time less its delay), or half of the case's time if it can spare none.
- A service's next call goes to an urgent case, then to the indicator that most cases wait for, then to one that the answer could settle, and then to the earliest deadline.
- A case waits until its deadline for a quota to refill.
- A call counts from its start until a period after its end. After a restart it may count 1% of a period longer, and one that was under way counts from the restart.
- Timeouts, lost connections, 5xx and 429 are retried after 1 s, and then twice as long each time, up to a minute. A lookup that's been given up starts over for a case that comes a minute or more later.
- A 429 pauses its service for its Retry-After, or a minute. A pause doesn't outlast a restart.
- A service's quota and answers are saved under its name, so renaming it starts both afresh.

### Follow-ups
- A follow-up's time counts from its report, and between runs it goes by the date. An answer that's dated in the future isn't reused for a new case.
- While an unreported case waits for an indicator, the follow-ups that share it don't count: they make it no more urgent, useful or hurried. A service that had no quota for them isn't out of quota for a case that it has room for.
- A follow-up doesn't start over a lookup that's been given up. If a later case or a restart does, the follow-up waits for it again.
- A follow-up with old answers shares a later case's call for one that it lacks, and a failure counts as an attempt for both. As it begins, it takes any missing answer that a new case would reuse.
- An `unfollow` line has no other field. It may be repeated until the summary, and a case with no `follow_seconds` has no follow-up to stop.
- A summary that's due at the start gives `not_asked` for what's unanswered and still needed, since those lookups have started afresh.
- While follow-ups wait for a restart's input, any byte counts as something to read, even a blank line or part of a line. A follow-up's time runs on meanwhile, and it still shares a new case's call.
- A crash just before a report may leave its follow-up saved, so a summary can come for a case that had no report.
- If a crash leaves it in doubt whether a supplement was written, the next start writes one with the present verdict, even if that has changed back.
- Once its summary is written a case is like any other, so a restart ends its supplements.

### The state folder
- Only one worker at a time can use it, and a damaged file there stops the worker from starting.
- A worker that can't save stops at once, with no more calls or reports.
