# Notes

## Rules that must always hold
These are about the names, marks and links that the worker can read. README.md gives the
[limits](README.md#limits), where it misses or misreads one.

1. Nothing that's internal or marked confidential is sent outside, for any case or follow-up, even
   one that came before the mark. A confidential case marks all that's found in it.
2. Nothing is sent because it was read as a user's name, a password, or a private URL's path, query
   or fragment, or was cut from a secret. README.md has the exceptions, such as another URL's host.
3. A timeout or an exhausted quota is reported as unknown, and never makes anything look harmless.
4. A case with an unread link is never called harmless.
5. As verdicts add up, a harmless parent never makes the name under it, or its case, look safer.
   Its lookup may use up quota like any other.
6. No service gets more calls than its quota allows, and every retry counts. A routine case never
   spends a call that's reserved for urgent ones, and a follow-up spends no reserved call at all.
7. No call is wasted: cases share a lookup, and asking stops once the remaining answers couldn't
   change the verdict.
8. A follow-up's call never goes ahead of an unreported case. After a start with saved follow-ups,
   the marks and cases that are waiting in the input come first too, for up to a minute.
9. While the worker runs and keeps up with its input, every case gets one report, by its deadline,
   and a supplement if a late answer changes a verdict.
10. Once a followed case is reported, no restart or crash loses its summary or a change of its
    verdicts.
11. A case's text is never saved.

## Other rules

### Finding indicators
- In a URL with a scheme, an escaped `/`, `\`, `?` or `#` ends the host as a plain one does, unless it's in the user or the password: `https://ann:p%2Fss@a.example` gives `a.example`. An escaped `://` always begins another URL.
- Mail's `=3D` and `=2E` count in either case, and so does a break that a log has written as `=\n` or `=\r\n`. A withheld name is always read whole if one of these stands inside a disguise or an escape in it.
- A URL's password runs to the last `@` before its path, and its user may be a mail address. An empty port, or a number above 65535, is a password. An IPv6 address's colon begins none.
- Putting a password or a name in raw mail together gets nothing sent that the pieces wouldn't. So `https://ann:p;%2Fw@a.example` gives no host, and is an unread link.
- A date's numbers have one or two digits, or are a year from 1900 to 2099. What follows one may be a file's path too, so its addresses and hashes count. So do those on a share that begins a value, as in `image=\\fs.example\HASH.exe`.
- A name whose last label can't be a top-level domain, such as `db.prod.k8s`, is skipped whole.
- A port after a dot is at most 65535, so `1.2.3.4.5` gives `1.2.3.4` and `1.2.3.4.70000` gives nothing. A hash before a dotted ending is listed before any domain that the whole gives.
- A name ends where prose may begin, so `evil.test-related` gives `evil.test`.
- Nothing that would be sent is cut from a name that's withheld when its case is taken in. So `db.acme-corp` and `db.corp.中国` are skipped if they're withheld, and `7.10.0.0.5`, which spells out a private address, gives nothing.
- What a wildcard or a placeholder joins to the front of a withheld name is skipped too, as in `db.prod.*.corp.example`. Those are `*`, `$`, `%`, a `?` before a dot, and `[]`, `{}` or `()` with no dot inside.
- A log's `\n`, `\r` or `\t` leaves its letter to a name that's withheld only with it, as in `CORP\nasa.example`.
- In a case's text, a domain in a script with no capitals, such as Chinese or Arabic, is recognized only in its `xn--` form.
- An IPv6 address or network that wraps an IPv4 one counts as that one, in a case, in a mark or on a list. The wrappings are `::ffff:0:0/96`, NAT64, 6to4 and the compatible `::/96`, except for `::` and `::1`. A translator's whole prefix, such as `64:ff9b::/96`, hides no IPv4 address.
- A compatible address that's withheld only in its IPv6 spelling, as under a mark of `::/8`, keeps that spelling and stays inside.
- If labels or a port could be part of an IPv6 address, as in `db:fd00::1`, the reading whose first group has four digits wins. A colon after the address or its port changes nothing.
- If what's joined to a withheld IPv6 address would get its other groups read as an address, as in `nfd12:3456::1`, that's skipped.

### Unread links
- A link's scheme may have brackets in it, and `x`, `*`, `_` or `-` for its t's. Prose may run into it, as in `herehttps://`. A bare `https://` is an unread link.
- The indicator that counts is the host's first name, so `https://恶意.cn、good.example` is unread. Any run of `.`, `-` and `_` joins, unless it has `..` in it.
- A backslash in a user is plain even if it begins an escape, as in `a.example\x41@`, since a browser ends the host there. That leaves out an escape for `:`, `/`, `@` or white space.

### Private URLs
- A domain with a port, as in `hr.corp.example:8443/a`, is a URL with no scheme too. A share, such as `\\fs.corp.example\a`, isn't a URL.
- A private URL with no scheme may begin within a path or a query, as in `https://good.example/?to=hr.corp.example/a,ann.lee`. So a folder that's named for an internal host, as in `/var/www/wiki.corp.example/a,evil.example`, hides what follows it too.
- A host that isn't an indicator, as in `http://intranet/` or `db.corp.k8s/`, makes its URL private only if it's internal or marked.
- The host of a URL inside a private one is one word, and ends at `&`. If anything but a port follows its colon, it may be a user's name, and is skipped. A host after `src=//` and the like is one word too.
- A full-width `＜` ends a URL as `<` does, and so does a lone accent such as `´`, which is read as a space and a combining accent.

### Confidentiality
- A marked or internal name also hides any name that has it between punctuation, such as `corp.example.evil.example`, but not `notcorp.example`. An international name is compared as people read it too, so `münchen-corp.example` is hidden.
- A name is withheld if it spells out a private or marked address as `10.0.0.5.https`, `10.0.0.5.evil.example`, `5.0.0.10.in-addr.arpa`, `::a00:5:443` or `ip-10-0-0-5.ec2.internal` does. With `-` or `_` it takes just four numbers in a row, since more may be a date. Only a name under `in-addr.arpa` or `ip6.arpa` is read backward.
- A mark, in a case or in `internal`, may also be a URL or a mail address, which marks its host. A list, a range or a pattern other than a leading `*.` is refused. A network is an address, a `/`, and a prefix length or a netmask.
- A confidential case marks a dotted word even where it isn't looked up, so `ann.lee@a.example` marks `ann.lee` too. A symbol sets a name off as punctuation does, unless it's read as letters or digits, as `™` is. `CORP\nasa.example` marks the name with its `n` and without, even in a Windows path.
- It reads `。` both as a dot and as a sentence's end. It marks a domain before a dot and a number or a common port's name, as in `merger.example.443` and `merger.example.https`, and an address or a hash that a name spells out, as `203.0.113.9.https` does.
- It marks an IPv6 address that has a label or prose joined to it, and also without any last groups that could be a port. So `2001:db8::1:443` marks `2001:db8::1` too.
- In a path, it marks the address or the hash that a file is named for, as in `/HASH.zip` and `/203.0.113.9.zip`. It marks a domain there only before one ending that's known to be a file's, as in `/merger.example.html`.
- What may be either a password or a column is marked, in a confidential case and in a refused mark.
- A confidential case's report lists raw mail as it stands, since none of its pieces would be sent.
- A rejected line's marks hold even if it isn't JSON, so long as the field's name is spelled right and is in double quotes. If it's `confidential`, all of its fields count as its text. Of a refused mark, the networks and the indicators hold, but single words don't.
- A name that's marked while it waits is shown as `withheld` once its turn comes or another case mentions it. Until then a report gives the reason that it was waiting.
- A withheld service counts as a missing answer, so a list has to outweigh all the services to make an internal name harmless.
- The log never names an indicator.

### Parents
- Only a name that the report lists gives a parent, so the extra names that a confidential case marks give none.
- A rejected confidential line marks its parents too, unless its `parents` is missing or begins as false, null, no or 0 does.
- A parent is *cut from a secret* if, in each of the case's names that gives it, a marked or internal name runs across the dot before it. One that begins with a number counts as cut from any withheld address that the name spells out.
- No call starts for a case's parent that's cut from a secret, even if the mark comes later or the worker restarts.
- A case doesn't wait for such a parent, even if a call is under way, but gets the answers that the shared lookup has or brings. If the mark comes while it waits, it stops when the parent's turn comes.

### Spending calls
- Asking stops for each indicator by itself, so one that's malicious doesn't stop the lookups for the rest of its case.
- `remember_seconds` counts from an indicator's first answer. A later case starts afresh, and its answers bring the earlier ones no supplement, unless they share a follow-up's lookup.
- The reserve is the last calls of a quota, whoever spent the others, so urgent calls don't come out of it first.
- A deadline is counted from when the worker takes the case in. Until then the case waits for a quota to refill. After it, no call starts for that case, except by its follow-up.
- A service that's out of quota or waiting to retry doesn't hold up the next.
- A service stops waiting for the others after half of the time it can spare (the case's time less its delay), or half of the case's time if it can spare none.
- A call counts from its start until a period after its end. After a restart it may count 1% of a period longer, and one that was under way counts from the restart.
- Timeouts, lost connections, 5xx and 429 are retried after 1 s, and then twice as long each time, up to a minute. A lookup that's been given up starts over for a case that comes a minute or more later.
- A 429 pauses its service for its Retry-After, or a minute. A pause doesn't outlast a restart.
- A service's quota and answers are saved under its name, so renaming it starts both afresh.

### Follow-ups
- Between runs, a follow-up's time goes by the date. An answer that's dated in the future isn't reused for a new case.
- While an unreported case waits for an indicator, the follow-ups that share it don't count: they make it no more urgent, useful or hurried. A service that had no quota for them isn't out of quota for a case that it has room for.
- A follow-up doesn't start over a lookup that's been given up. If a later case or a restart does, the follow-up waits for it again.
- A follow-up with old answers shares a later case's call for one that it lacks, and a failure counts as an attempt for both. As it begins, it takes any missing answer that a new case would reuse.
- An `unfollow` line has no other field. It may be repeated until the summary, and a case with no `follow_seconds` has no follow-up to stop.
- A summary that's due at the start gives `not_asked` for what's unanswered and still needed, since those lookups have started afresh.
- While follow-ups are held back for a restart's input, any byte counts as something to read, even a blank line or part of a line. A follow-up's time runs on meanwhile, and it still shares a new case's call.
- A crash just before a report may leave its follow-up saved, so a summary can come for a case that had no report.
- If a crash leaves it in doubt whether a supplement was written, the next start writes one with the present verdict, even if that has changed back.
