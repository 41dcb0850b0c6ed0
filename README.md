# enrich

enrich is a worker that adds reputation information to security cases. It finds each case's
*indicators*, which are its IP addresses, domains and file hashes. It checks them against your own
lists, asks outside services about the rest, and reports a verdict by the case's deadline. It spends
the services' quotas where they help most, and keeps confidential names from being sent to them.

Before you give it real secrets or rely on a `harmless`, read its [limits](#limits).

## Try it
From the project's folder, these commands build the worker, start two made-up services, and have it
judge three cases:

    stet build
    python3 example/services.py & sleep 1
    tmp/main --setup example --state tmp/state < example/cases.jsonl
    kill $!

The services log each request that they get, and the worker writes a line of JSON for each report. The
case C-1 is due before the thorough service answers, so it gets a report and then a supplement:

    {"type":"report","case":"C-1","verdict":"suspicious","indicators":[{"kind":"domain","value":"evil.example",…
    {"type":"supplement","case":"C-1","verdict":"malicious","was":"suspicious","indicator":{"kind":"domain",…

The worker remembers the answers in tmp/state, so remove that folder to see the same run again.

## Cases
Each line of standard input is one case, as a JSON object:

    {"id":"C-1","priority":"urgent","deadline_seconds":1,"text":"Beacon to hxxps://evil[.]example/gate"}

| Field | Meaning |
|-|-|
| `id` | The case's name. Two cases with the same one are still separate |
| `text` | The text to search. Disguises such as `evil[.]example` are undone |
| `deadline_seconds` | How long the report may take |
| `priority` | `routine` (the default) or `urgent` |
| `confidential` | If true, every indicator in the case is marked. See [Secrets](#secrets) |
| `confidential_names` | A list of domains, addresses, networks, hashes or single words to mark, with one in each item |
| `follow_seconds` | How long to go on asking after the report, if at all. See [Follow-ups](#follow-ups) |
| `parents` | If true, each domain's parent is checked too. See [Parents](#parents) |

Only the first three are required. A line with a mistake or an unknown field gets a `rejection`, with
its `line` and the `reason`.

## Reports
A case gets one `report`, as soon as its verdicts are settled or else at its deadline. Each later
answer that changes an indicator's verdict brings a `supplement`, which has that `indicator`, what its
verdict `was`, and the case's verdict now.

An indicator's score is the trust of the sources that call it malicious, less the trust of those
that call it harmless.

| Verdict | When |
|-|-|
| `malicious` | The score is 100 or more |
| `suspicious` | It's from 1 to 99 |
| `harmless` | It would be -100 or less even if every service that hasn't answered said malicious |
| `unknown` | Otherwise |

A case's verdict is the worst of its indicators', with `unknown` worse than `harmless`. A case with no
indicators is `unknown`. If a report has `"unread_link":true`, the worker [couldn't read](#unread-links)
one of the case's links, so look at them yourself.

An indicator's `evidence` has what each source says. For `unknown` it also has `why`, which is
`no_record`, `withheld`, `timed_out`, `failed`, `quota_exhausted`, `pending`, `not_needed`, or
`not_asked` if time ran out.

## Setup
The setup folder has a config.json, as in [example/](example/config.json), and the files it names.

| Field | Meaning |
|-|-|
| `internal` | The domains and networks that are never sent outside. Private addresses never are |
| `lists` | Each has a `name`, a `trust` from 1 to 1000, what it `says`, and a `file` with an indicator, a network or a `*.domain` on each line |
| `services` | Each has a `name`, a `url`, a `trust`, and a `quota` of `calls` in any `per_seconds`, of which the last `reserved_for_urgent` (0) are kept from routine cases. Those and `reserved_for_new` (0) more are kept from follow-ups. Together they can't exceed `calls` |
| `remember_seconds` | How long an answer is reused, even after a restart, and a reported case can get supplements (3600) |

The private addresses are 10.0.0.0/8, 172.16.0.0/12, 192.168.0.0/16 and fc00::/7, and the loopback,
link-local and unspecified ones. If you use another range, such as 100.64.0.0/10, list it as `internal`.

A service may also have `kinds` (`address`, `domain` and `hash`), its usual `delay_seconds` (1),
`timeout_seconds` (10), `max_attempts` (3), `max_parallel` (4), and a `token_file` with a bearer
token. It gets `GET URL/KIND/VALUE`, and answers with `{"verdict":"malicious"}`, `harmless` or
`unknown`. A 404 means that it has no record.

An indicator goes to one service at a time, the most trusted first and then the quickest, until its
verdict is settled or time runs short. Cases share their lookups. A service's next call goes to an
urgent case, then to the indicator that most cases wait for, then to one that the answer could
settle, and then to the earliest deadline.

## Secrets
An indicator is `withheld` from every service if it's internal, private or *marked*, or is under a
domain or in a network that is. Your own lists still judge it.

Only `confidential` and `confidential_names` mark anything. Words in a case's text, such as "TLP:RED",
don't. A mark takes effect when its line is taken in, even if the line is rejected, and is saved
before its case is reported. From then on it holds for every case, including those that are already
waiting, and nothing lifts it. It can't recall a lookup that has been sent.

A confidential case marks only [what the worker finds in it](#what-a-confidential-case-marks), so put
any name that you must be sure of in `confidential_names`.

## Stopping and restarting
Once its input ends, the worker exits when every case is reported and no call is under way or can
start. At SIGTERM or Ctrl-C it reports the open cases with what's known. It has 5 s for that, so a
reader who stalls may lose reports, and the last line may be cut short.

It exits with 1 if it rejected a line, 2 for a bad setup or state folder, and 3 if it couldn't read,
write or save. A worker that can't save stops at once, with no more calls or reports.

The state folder keeps the marks, the spent quotas, the answers and the follow-ups, but no case's
text. Only one worker at a time can use it, and a file there that's seen to be damaged stops the
worker from starting. Open cases aren't saved, so after a crash send the unreported ones again.

## Follow-ups
A case with `follow_seconds` gets its report as usual. Its *follow-up* then goes on asking about the
unsettled indicators for that much longer, and brings supplements. In this example, which takes a
minute, the thorough service has quota for three of the four names, so a later run looks up the last:

    python3 example/services.py & sleep 1
    echo '{"id":"C-4","deadline_seconds":3,"follow_seconds":86400,"text":"a.example b.example c.example evil.example"}' |
      tmp/main --setup example --state tmp/followed
    wait; python3 example/services.py & sleep 5    # the quota has refilled
    tmp/main --setup example --state tmp/followed < /dev/null
    kill $!

The first run writes the report, and the second the rest:

    {"type":"report","case":"C-4","verdict":"suspicious","indicators":[{"kind":"domain","value":"a.example",…
    {"type":"supplement","case":"C-4","verdict":"malicious","was":"suspicious","indicator":{"kind":"domain",…
    {"type":"summary","case":"C-4","ended":"settled","verdict":"malicious","indicators":[{"kind":"domain",…

The `summary` is an up-to-date report, whose `ended` is the first of these that applies:

| `ended` | When |
|-|-|
| `settled` | All its verdicts are. That includes one that stays `unknown` because it's withheld or its lookups were given up |
| `expired` | Its time is over |
| `stopped` | The input had the line `{"unfollow":"C-4"}` |

That line stops every follow-up with the id, an unreported case's after its report, and is rejected
if there's none. Supplements may still come after a summary, from a call that was under way or while
`remember_seconds` lasts, until the worker exits.

A service's outage can use up a lookup's attempts, and so end a follow-up as `settled` and `unknown`.
A higher `max_attempts` rides out timeouts, lost connections and 5xx replies. Retries slow down to one
a minute, so 20 attempts last about a quarter of an hour. Each counts against the quota.

**New cases come first.** A call that only follow-ups want goes after every unreported case's. It
leaves both of the quota's reserves, and one parallel call unless `max_parallel` is 1. A follow-up
keeps its answers however old they are, and takes a missing one from whichever case gets it.

**Follow-ups outlast a restart,** and their time runs on meanwhile. At its start the worker judges
each by the present setup and marks, with its saved answers, and writes any supplements and summary
that are due. After a crash one of those may be repeated.

**The waiting input comes first.** After a start with saved follow-ups, no follow-up's call starts
until the input has ended, or has had nothing more to read for 0.1 s. So the marks and cases that
are already in a file or a pipe go ahead of it. **The limit is a minute,** however busy the feed is.
That run's own follow-ups are held back too, but new cases' calls and reports aren't.

Taking up 20,000 follow-ups of ten names each takes about 1.5 s and 400 MB, before any case is taken in.
With a different parent for each name, it takes about twice as much.

## Parents
Phishing kits give each victim a fresh name. With `"parents":true`, `x7f3.login.evil.example` also
gives its *parent*, `evil.example`. That's a domain's last two labels, or its last three if the last
has two letters and the one before is `ac`, `co`, `com`, `edu`, `gov`, `net` or `org`, as in
`example.co.uk`. A name that's no longer than that gives none, and nor does an address or a hash.

A parent is one more indicator, with its own verdict and evidence. So it can make its case worse,
but never makes the case or the name under it look safer, except by using up quota. It's listed
once, straight after the first name that gives it, or in its own place if the case has that domain
anyway.

**Secrets come first:**
- A confidential case marks its parents with its other indicators. So one that has
  `acme.host.example` hides all of `host.example`, from every case and for good.
- A parent is `withheld` if it's a piece of a marked or internal name, as `merger.example` is of
  `deal.merger.example`. The lists still judge it, and it's still sent for a case that has it openly,
  by itself or from `www.merger.example`.
- A secret that stands wholly in front of the parent doesn't hide it. With `corp.example` internal,
  `corp.example.evil.example` is withheld, but `evil.example` is sent.

**The limit** is that this rule is only a guess at who owns a name:
- Customers of a shared host get the host's domain, and its reputation.
- Under any other public ending the parent is nobody's, so `www.example.me.uk` gives `me.uk`, and
  `example.me.uk` isn't checked.

## What's proved, and what's tested
`stet prove --thorough` proves the rules below, apart from what each calls only tested, and
`stet test --thorough --scripts` runs the tests. The rules all rely on these jobs, which are only
tested too:
- **Reading:** finding the indicators, marks and links in a case or a rejected line, giving each one
  spelling, and reading the setup. A name that's missed or misread isn't checked or kept secret.
- **Making calls:** tracking which cases wait and which are urgent, choosing the next call, sending
  just its indicator to the right service, and taking the reply's verdict to the right lookup.
- **Reporting:** putting the right verdicts and warnings into each report, supplement and summary.
- **Restarting:** what's saved, reading it back, and judging follow-ups at the start.

[Limits](#limits) has what's known to go wrong in the parts that aren't proved.

**Secrets.** Every request to a service, even a retry, uses up a *permit* for one indicator.
- No permit is given for a marked or internal name, a name under one, an address in a marked or
  internal network, or a private address. Spotting a secret elsewhere inside a name is only tested.
- A confidential case marks all that's found in it, and any parents that it lists.
- A line's marks take effect before its case does, and hold even if the line is rejected. Nothing
  lifts one while the worker runs.
- The check for a private host agrees with the check for an indicator that has to be withheld.
  Applying it to a case's URLs, and all the other rules for URLs, are only tested.

**Quotas**
- Every permit is counted, and is given only if the calls recorded in the last period leave room.
  A routine one leaves the whole urgent reserve, a follow-up's leaves both reserves, and a paused
  service gets none.
- A permit is refused only for those reasons or to keep a secret, and a call stops counting when its
  period is over. Recording when calls end, and in order of time, is only tested.
- While the worker runs, no service's limit changes, no counted call is taken back, and a request to
  one service leaves the others' quotas alone.

**Verdicts**
- Only a 200 or a 404 is taken for an answer. A service that failed, timed out or wasn't asked is
  shown as unknown. The `why` that's shown is only tested.
- An indicator is harmless only if no missing answer could have made it otherwise, and a case's
  verdicts add up to harmless only if all of them are.
- No report or summary that says `unread_link` is harmless.
- Once a verdict is settled, no answer that's still awaited could change it, and it asks for no more
  calls. A later case may still change it, by starting over a lookup that was given up. Dropping the
  calls that were already queued is only tested.

**Parents**
- A case that doesn't ask for parents has just the indicators found in its text. One that does has
  those and their parents, and no others, and its unread links stay unread. Which domain is a name's
  parent, and where it's listed, are only tested.
- Counting a parent's verdict never makes a case look safer, so long as its other verdicts stay the
  same. They may not: a parent's lookup can use up the quota, and leave a malicious name `unknown`.
  That a name is judged by its own answers, and not its parent's, is only tested.
- When a name is at or under a marked or internal domain, a parent with fewer labels than that domain
  is recognized as a piece of a secret. Keeping such a parent from being sent is only tested.

**Saving and follow-ups.** The worker goes in rounds: it takes in what has arrived, chooses calls and
writes messages.
- In each round the state is saved after the lines are taken in and the calls are counted. None of
  the round's calls starts, and none of its reports is written, until that save has succeeded.
- A call is charged as a follow-up's just when no unreported case waits for it.
- The rules for choosing calls put a follow-up's after any unreported case's, and have it leave one
  parallel call free, unless `max_parallel` is 1. That the worker follows them is only tested.
- While follow-ups are held back, no call is charged as a follow-up's. That they're held back from a
  restart until the waiting input has been taken in is only tested.
- A follow-up's supplement or summary is recorded as told only after its round's output is written.
- Clearing out old state keeps each follow-up that's owed a summary, with all its answers.

The rest is only tested, by examples and in these ways:

| What | How |
|-|-|
| Sharing, lists, the order of usefulness, retries, deadlines, evidence, supplements, old answers, parents, and follow-ups with and without restarts | A referee works out every call and checks every report in generated stories (src/desk_model.tests) |
| That no part of a secret is sent, in the spellings and mail breaks that the worker can read | Drawn spellings go through the whole program to a fake service (src/end_to_end/spellings.tests) |
| That a mark is refused or holds in full, even on a damaged line | Marks put together into lists and ranges (src/secrecy.tests), and drawn slips (src/cases.tests) |
| That no call is made for a secret's parent, however late its mark comes | Generated stories (src/desk.tests) |
| What a confidential case marks | Each kind of name in each kind of place (src/cases.tests) |
| The rules for URLs and unread links | Generated texts whose parts are known (src/text/private_urls.tests, src/end_to_end/unread_links.tests) |
| What's found beside a port, a dotted ending, a mail address or a slash | Generated texts whose parts are known (src/text/extraction.tests, src/text/neighbors.tests) |
| That a restart's waiting input comes first | Input in drawn pieces (src/end_to_end/follow_ups.tests), and 20,000 cases from a file and a pipe (test/run.py) |
| What outlasts a restart | Generated runs (src/ledger.tests), simulated crashes and failing disks (src/end_to_end/state.tests, src/end_to_end/follow_ups.tests), and a folder that an earlier version wrote |
| Load | test/run.py sends the built worker 20,000 cases at once, with and without parents, and times new cases while 20,000 follow-ups wait |

Three things are checked at run time, and the worker stops if one is false. No more of a service's
calls end than have started, no case is reported twice, and a case, an inquiry or a saved follow-up is
kept while something refers to it.

## Limits
In these examples `corp.example` is internal. [How text is read](#how-text-is-read) has further limits
for raw mail, URLs, mail addresses and links, and some of those let a piece of a secret out or miss an
indicator too.

### A secret may be sent
- **A symbol that's read as letters or digits joins the name beside it.** `①10.0.0.5 ②corp.example`
  sends `110.0.0.5` and `2corp.example`, and `db.corp.example™` sends `db.corp.exampletm`. A confidential
  `①merger.example`, `merger.example¹` or `merger.example™` doesn't mark `merger.example`.
- **A name that's broken up is read in pieces.** `db.prod.<env>.corp.example` and
  `db.prod[.] corp.example` both send `db.prod`.
- **Queries and rules are misread.** `'%192.168.1.5%'` sends `2.168.1.5`, `\bcorp\.example\b` sends
  `bcorp.example`, and rsyslog's `#012corp.example` sends `012corp.example`.
- **Some spellings of a private or marked address aren't recognized.** The blocklist query
  `5.0.0.10.zen.spamhaus.org` is sent, and so is `fd00--5.ipv6-literal.net`. `fd00::5.https` sends
  `5.https`.
- **A name that could be a person's is sent,** since `ann.lee` looks just like a domain. A Windows path
  after a key doesn't hide one, so `image=C:\Users\ann.lee\a.exe` sends `ann.lee`.
- **A confidential case may not mark the domain that a file is named for.** It marks `merger.example`
  for `/backup/merger.example.sql`, but not with the ending `.tar.gz`, `.zip`, `.sql.gz`, `.pem` or
  `.log.1`, nor for `merger.example.sql` with no folder.
- **A network in a case's text counts as its first address.** A confidential `203.0.113.0/24` leaves
  `203.0.113.7` to be sent, so put networks in `confidential_names`.
- **A badly written confidential case may mark nothing.** It's rejected, and a later case sends its
  names, if `confidential` is misspelled, or if the case is in UTF-16 or is split over several lines.
- **The parent of a withheld name may be sent.** With the word `falcon` internal,
  `falcon.target.example` sends `target.example` for a case that asks for parents.
- **A missing marks.json lifts every mark with no warning,** even if the state folder's other files are
  there. So does one that's a broken link.

### A malicious case may be called harmless
A case is judged only by what's found in it, and none of these brings a warning.
- **A Turkish `İ` is read as `i`.** `https://mİcrosoft.example/` is judged as `microsoft.example`. The
  imitation on a list also condemns the real name.
- **A circled number or a footnote's number changes an indicator.** `②evil.example` is judged as
  `2evil.example`, `203.0.113.9¹` as `203.0.113.91`, and `①203.0.113.9` not at all.
- **`。` joins a name to the next sentence,** unless a space follows it. `bad.example。EDR` is judged as
  `bad.example.edr`, and `203.0.113.9。5分钟后` gives nothing.
- **An IPv6 address with something joined to it may be missed.** `2001:db8::1-2001:db8::9`,
  `2001:db8::9:https` and `2001:db8::9-related` give nothing, and `C:\x\a.exe\n2001:db8::1` gives `db8::1`.
- **A dotted port can hide an address.** `203.10.113.9.80` gives nothing, since its last four numbers
  spell a private one.
- **A network or a query is judged by the wrong address.** `203.0.113.0/24` is judged as `203.0.113.0`
  alone, and `LIKE '%203.0.113.9%'` as `3.0.113.9`.
- **Some links lead elsewhere.** `https://good.example／@evil.example/`, with a full-width slash, is
  judged as `good.example`. `http://010.010.010.010/` is judged as `10.10.10.10`, though a browser
  goes to `8.8.8.8`.
- **A leading `_` is dropped from a case's name, but not from a list's.** So the entry
  `_dmarc.bad.example` misses that very name.

### Answers may be missing or late
- **An urgent case inherits a routine one's failures.** It gets `failed` and no call for a minute after a
  lookup is given up, and its deadline may pass while a lookup waits to retry.
- **No parallel call is kept for urgent cases,** so slow routine calls can leave one `not_asked`.
- **A wrong port or token can spend a day's quota in seconds.** Refused connections count, a 401
  doesn't pause its service, and correcting the setup gives nothing back.
- **`max_attempts` doesn't ride out every outage.** One 401, or a 200 with a maintenance page, gives a
  lookup up at once, which can end a follow-up as `settled` and `unknown`.
- **A confidential case's parent may be a public ending.** With `parents`, `www.target.ne.jp` withholds
  all of `ne.jp` for good, and a reverse lookup's name withholds all of `in-addr.arpa`.
- **If nobody reads standard error, the reports stop** once failed calls have filled its pipe.
- **A huge case delays the others' reports,** since none is written while it's being read. Its size has
  no limit, but tens of megabytes can make them seconds late.
- **Following up a large case is slow.** One with tens of thousands of names can take minutes, though
  the same calls take seconds before its report.
- **Many internal networks make reports late.** A burst of 20,000 cases with ten addresses each takes
  about 7 s with 2,000 networks, and two minutes with 50,000.
- **A calls.json that's damaged to a huge count uses up memory** at the start, and isn't refused.

## How text is read

### Names and addresses
A dotted word is a domain unless it ends like a file's name. An international domain is looked up as
Punycode, and `010.0.0.1` is decimal.

**A secret is only recognized in a spelling that the worker can read.** It ignores capitals and a
terminal's colors, reads compatibility forms such as full-width letters as the plain characters, and
reads `。` as a dot. It undoes disguises such as `[.]` and `(dot)`. It decodes the escapes `%2E`, `\x2e`,
`\u002e` and `&#46;`, even in a disguise, though in a Windows path `\x` and `\u` aren't escapes.

An address is found before a dot and a port's number, as in tcpdump's `203.0.113.9.4444`, and a hash
before one dotted ending or `.tar.gz`. That dot can't be a `。`. With a port's name,
`203.0.113.9.https` is read as a domain.

### What a confidential case marks
Besides its indicators, a confidential case marks the addresses, hashes and domains in its URLs' paths,
queries and fragments, a domain in any script that white space or punctuation sets off, what stands
before a `。` or a port, and both readings of raw mail. Its report doesn't list these. But a word that's
joined by `.` may be part of a name, so `merger.example.CEO` marks only the whole.

### Raw mail
Mail breaks a long line with `=`, and may spell `=` as `=3D` and `.` as `=2E`. Where a piece would be
sent, but undoing these shows it to be from a withheld name or address, that's read whole instead.
So with `corp.example` internal, `host=3Dcorp.example` and `db.prod=2Ecorp=2Eexample` send nothing.

**The limit** is that all other text is read as it stands, so it's best to decode mail first:
- A name that isn't withheld when its case is taken in stays in pieces. `host=3Devil.example` looks
  up `3devil.example`, and `https://good.example=2Eevil=2Eexample/` is judged as `good.example`.
- No other code is undone, and nor is base64. `ann=40corp.example` sends `40corp.example`.
- A break outside such a name is white space, which ends even a private URL. So a user before it, or
  the rest of a path after it, may be sent. So may a path whose host gave no piece to send, as with
  `ann.lee` in `https://corp=2Eexample/a,ann.lee`.

### URLs
Only a URL's host is looked up. A link to one of your own systems may hold logins and people's
names, so it's read with more care:

1. A URL is private if its host would be withheld when its case is taken in, counting that case's
   own marks. A domain followed by `/` or `?` is a URL even with no scheme. An address needs one.
2. Once a private URL's path, query or fragment has begun, the URL runs on through `,`, `;`, `|` and
   `'`. It ends at white space, `"`, `<` or `>`. Nothing is taken from it but its host and the host
   of another URL inside it, which needs a scheme.
3. Rule 2 doesn't apply in a case whose `confidential` is true, where all that's found is marked.
4. In any URL with a scheme, `#` ends the host, as `/` does. So `https://evil.example#@good.example`
   gives `evil.example`. A backslash ends it too, unless an `@` comes before any `/`, `?` or `#`.
5. In a URL with a scheme, where the first name's colon is followed by anything but a port, `,`, `;`,
   `|` and `'` belong to the password, so long as an `@` comes before any `/`, `?`, `#`, `"`, `<`, `>`
   or white space. So `https://ann.lee:pa;ss@wiki.corp.example/` gives only `wiki.corp.example`.

In all other text those four characters divide a log's columns, so
`https://good.example/a,evil.example` gives both names.

**The limit** is that text can't always show where a URL ends. With `corp.example` internal:
- A column that follows a private URL may be missed. `https://wiki.corp.example/a,evil.example`
  gives only the first name, so put a space or a `"` between them.
- If a private URL itself has white space, `"`, `<` or `>` in it, what follows is ordinary text and
  may be sent. `https://wiki.corp.example/?q="ann.lee"` sends `ann.lee`. A log's `\n`, `\r` and `\t`
  count as white space, but escapes such as `%20` and `%22` don't end a URL.
- A path with backslashes needs a scheme, so `wiki.corp.example\people\ann.lee` sends `ann.lee`. And
  straight after a host, `\n`, `\r` or `\t` is white space, unless only letters and more of them
  lead to another backslash. So `https://wiki.corp.example\team\ann.lee` gives only its host, but
  `https://wiki.corp.example\tom.lee` sends `om.lee`. What follows an `@` in such a path is taken for
  the host, so `https://wiki.corp.example\a\bob@ann.lee` sends `ann.lee`.
- A mark that comes in a later case doesn't make an earlier case's URL private.

Nor can it always tell a password from a column:
- A user's name is still sent if its password begins like a port, as in `https://ann.lee:80;x@a.example`,
  if the name itself has one of the four characters, or if there's no scheme. So it is if a password
  has a plain `/`, `?`, `#`, `"`, `<`, `>`, `\\` or white space.
- A host may be taken for part of a password, and missed. `https://ann:pw@evil.example,bob@a.example`
  gives only `a.example`, as a browser would read it.
- Rule 5 doesn't apply to a URL inside a private one. Its host is skipped, since it may be the private
  URL's own text.

### Mail addresses and slashes
In text with no scheme, a mail address's user isn't looked up, and nor is a domain in a path.

**A user's name** runs back from its `@` to an `&key=`, or to a character that a mail address can't
have, such as a bracket, `、` or a Chinese letter. What's in front of that is ordinary text, so
`from=ann@evil.example&to=bob@good.example` gives both hosts.

Where that text may still be a user's name or a password, only its IP addresses are taken:
- after `name:`, unless a port or an address follows, as in `ann.lee:p&w=x@a.example`;
- in front of such a character that touches the `@`, as in `ann.lee(work)@a.example`;
- where it repeats a user, as in `ann.lee(ann.lee@a.example)`; and
- in a value whose key has `pass`, `pw`, `secret` or `token` in it. So it is with `user`, `login`,
  `account` or `uid`, except that a mail address there gives its host.

**A slash begins a path,** unless it's the first since white space or a column's divider, and is:
- a `//` or `\\` after `=`, `(`, `[` or a backtick, which begins a URL or a share;
- in a date of two or three numbers, as in `2027/01/08にevil.exampleへ`; or
- in a certificate's subject, such as `/C=US/O=Acme/CN=evil.example`, whose first `CN` counts.

`https:/` counts as `https://` anywhere. In a share, what's before `@80` or `@SSL` is the host.

**The limit** is that a person's name can look just like a domain:
- One that these rules set off is sent, as it would be between spaces. `ann.lee` is sent from
  `用户ann.lee登录了bob@a.example`, `name=ann.lee&to=bob@a.example` and `/O=Acme/CN=ann.lee`.
- What they don't set off is missed, with no warning. `evil.example` is missed in
  `src:evil.example&to=bob@a.example`, `TCP/IPでevil.example` and `/login?host=evil.example`.

### Unread links
A link is a URL that begins `http://` or `https://`, however disguised. It's *unread* if:
- its host gives no indicator, as in `http://3405803785/`;
- a letter or digit of any script, or an emoji, is joined to that indicator, directly or by `.`, `-`
  or `_`, as in `https://good.example.恶意.cn/`; or
- its user or password has a plain backslash, as in `https://evil.example\@good.example/`.

A case with one is `unknown` where it would have been `harmless`, in supplements too. Whatever its
verdict, its report ends with `"unread_link":true`, so look at its links yourself.

**The limits** are that this only warns, and goes by the text:
- Where the link really leads isn't looked up. The last two examples look up only `good.example`.
- An innocent link may be unread, as `http://intranet/` and `https://good.example了解` are.
- A name with no scheme or another one isn't a link, so `good.example.恶意.cn` may be harmless.
- Anything else ends a name, though a browser may read on. So `https://good.example!.恶意.cn/` and
  `https://good.example,x@恶意.cn/` may be harmless too.

## The code
[SPEC.md](SPEC.md) is the owner's brief, and [NOTES.md](NOTES.md) has the rules that aren't given here.

| Where | What it does |
|-|-|
| src/worker.stet, src/input.stet | Run the tasks that read cases, call the services and write reports |
| src/cases.stet, src/text/ | Read a case. The top of src/text/extraction.stet has the stages that its text goes through |
| src/desk.stet | Decides what to ask and what to report, with no I/O. src/case_files.stet has a case's stages |
| src/gate.stet | Gives out the permits, which keep the secrets and the quotas |
| src/ledger.stet | Keeps the state folder |
| src/end_to_end/ | Tests the whole program, by subject, with the helpers in harness.tests |
