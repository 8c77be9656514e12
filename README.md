# Study Notes by Passage

This is an HTTP service for a synagogue's study groups. Members post notes on verses, on commentaries
and on each other's notes, and cite passages as they usually would, such as "Gen 1:26-2:3". The service
reads those citations, and gives each member a weekly page of the notes on their groups' readings, from
this year or any other. It tells authors when someone answers them or takes up their passage, and it
keeps a private group's notes inside that group.

If you're new, read [Try it](#try-it) and [Using it](#using-it). After those come
[what's proved and what's only tested](#whats-proved-and-whats-only-tested), the
[known limits](#known-limits), the [routes](#routes) and the [fine points](#fine-points).

## Try it
Build the server and start it. The rabbi's account is made at the first start.

```sh
stet build
RABBI_NAME=rabbi RABBI_PASSWORD='a long password' TIME_ZONE=America/New_York tmp/main
```

Then paste this into another terminal, which needs curl and python3. The rabbi supplies the start of
Genesis, sets a group's reading for one week, and invites Ann. She joins and posts two notes.

```sh
api() { curl -s -X "$1" "127.0.0.1:8080$2" -H "Authorization: Bearer $token" --json "$3"; }
field() { python3 -c "import json, sys; print(json.load(sys.stdin)['$1'])"; }
show() { python3 -m json.tool --indent 2; }

token=$(api POST /login '{"name": "rabbi", "password": "a long password"}' | field token)
api PUT /books/genesis '{"name": "Genesis", "chapters": [31, 25, 24]}' > /dev/null
group=$(api POST /groups '{"name": "Parashah", "private": false}' | field id)
api PUT /groups/$group/schedule/2027-10-30 '{"reading": "Gen 1:1-2:3"}' > /dev/null
code=$(api POST /invitations | field code)

token=$(api POST /join '{"name": "ann", "password": "her own password", "invitation": "'$code'"}' | field token)
api PUT /groups/$group/members/ann
api POST /notes '{"text": "Gen 1:31-2:1 ends the work."}' > /dev/null
api POST /notes '{"text": "Gen 3:7 opens their eyes (cf. Gen 1:4)."}' > /dev/null
api GET '/page?week=2027-10-30' | show
```

Ann's page comes back as below, with other ids and times, and more line breaks. Her first note is about
the reading, so it's `close`. Her second only mentions it, so it's `passing` and comes later.

```json
{
  "week": "2027-10-24",
  "readings": [
    {"group": {"id": "ce0b…", "name": "Parashah", "private": false}, "passages": ["Genesis 1:1-2:3"]}
  ],
  "total": 2,
  "entries": [
    {
      "treatment": "close",
      "groups": ["ce0b…"],
      "note": {
        "id": "a5be…", "author": "ann", "posted": "2027-01-09T18:05:33.963Z", "revision": 1,
        "text": "Gen 1:31-2:1 ends the work.",
        "citations": [{"written": "Gen 1:31-2:1", "reference": "Genesis 1:31-2:1", "verses": 2}],
        "subject": ["Genesis 1:31-2:1"],
        "replies": 0
      }
    },
    {
      "treatment": "passing",
      "groups": ["ce0b…"],
      "note": {
        "id": "7d78…", "author": "ann", "posted": "2027-01-09T18:05:33.995Z", "revision": 1,
        "text": "Gen 3:7 opens their eyes (cf. Gen 1:4).",
        "citations": [
          {"written": "Gen 3:7", "reference": "Genesis 3:7", "verses": 1},
          {"written": "Gen 1:4", "reference": "Genesis 1:4", "verses": 1}
        ],
        "subject": ["Genesis 3:7"],
        "replies": 0
      }
    }
  ]
}
```

Now have her cite a verse that doesn't exist:

```sh
api POST /notes '{"text": "What of Gen 1:32?"}' | show
```

The note isn't saved. It comes back with the status 422 and a correction:

```json
{
  "error": "bad_citation",
  "message": "Nothing was saved. Correct these citations and send it again.",
  "corrections": [
    {
      "field": "text",
      "written": "Gen 1:32",
      "at": 8,
      "code": "no_such_verse",
      "message": "Genesis 1 has no verse 32. Its last is 31."
    }
  ]
}
```

## Using it
**The rabbi sets things up.** They supply each book's name and chapter lengths, and any commentaries,
with links from their sections to verses. They start the groups, set each group's reading for each week,
and give each new member an invitation.

**Write a note in ordinary prose.** The service finds citations like these, and shows you how it read
each one. To keep something from being read as a citation, put it in backticks.

| You write | It cites |
|-|-|
| `Gen 1:26`, `Genesis chapter 1, verse 26` | One verse |
| `Gen 1:26-28`, `Gen 1:26-2:3` | A range, which may cross chapters |
| `Gen 2`, `Gen 1-3` | Whole chapters |
| `Gen 1:1, 3; 2:4` | A list of verses |
| `Gen. Rab. 3:6` | A commentary's section, and the verses that it's linked to |
| `Rashi on Gen 1:1` | That verse, and any others that the comment is linked to |

A note's *subject* is what its title cites, or else what its text cites. Citations after "cf.", "e.g."
or "see also" are *asides*, and are never part of the subject.

**Read your page each week.** It lists each note once, in three kinds, and newest first within each:
1. A note is `close` if at least half of its subject's citations have at least half of their verses in
   one group's reading.
2. It's `passing` if any of its citations shares a verse with a reading.
3. It's a `reply` if it's below a note whose subject shares a verse with a reading, at any depth.

**Answer, revise or remove a note.** To answer one, send its id as `reply_to`. You can revise or remove
only your own. Fetch your notices to see who has answered you, or has since written on your passage.

**Write for a group** by sending its id as `group`, which only its members may do. The whole synagogue
sees an open group's notes. Only a private group's members see its notes, and the replies to them.

## What's proved and what's only tested
A rule that's *proved* has been shown by the compiler to hold for every input. One that's *tested* has
only been tried on some. To check both, run `stet prove` and `stet test --scripts`.

The three main promises are proved: a range covers exactly the verses in the rabbi's tables, a page has
each of the right notes once, and a private note changes nothing that an outsider is shown of the notes.
**Finding the citations in a text is mostly only tested,** and the proofs start from those that were found.

The proofs trust the store and the server library, and say nothing of crashes, time or memory. Most are
about the function that works out a response. It's only tested that a route passes it the request, saves
what it accepts and sends its answer, and that a note is shown with its own words and its author's name.

### Citations and corrections
It's proved that:
- A range is accepted just when both of its ends are in the table, in order. It covers exactly the verses
  between them, and each is counted once, in `verses` and against a reading.
- The numbers "1:26", "1.26" and "1, verse 26" are read as the same verse. A range from there to a later
  "28", or to "verse 28", "2:3" or "chapter 2, verse 3", has those two ends. So does
  "1, verse 26 to 2, verse 3", on one line.
- A note is posted or revised only if no mistake was found in its title or text, and all of its citations
  are in the tables. A new note gets 422 just if a mistake was found.
- A new note with no mistake and up to 200 citations is accepted, if it isn't a reply, its author is in
  any group that it names, and they're under their limit of notes.

The rest of reading a text is only tested. That includes names, whole chapters, "ff", lists, long dashes,
asides, italics and blank lines. So is noticing each impossible citation or misspelled name, and
returning a reading or a link that has one.

### Pages
It's proved that:
- A page has just the notes that the member may see and that are on their groups' readings, from any year.
  Each note's subject and kind follow the rules above, through the rabbi's links.
- A page goes by each note's present words, and by a removed note's last subject, apart from the old
  replies under [Known limits](#known-limits).
- The notes are in the order above. Following `next` loses and repeats none, so long as none changes its
  kind between two requests.
- A good reply to a note that everyone sees, and that names no group, is refused just if the notes above
  it are about over 500 passages. For other replies, that's only tested.

Every write checks that a removed note's subject and place are kept while it has a note below it, and
every page checks that no reading cites a commentator. Which week it is, a page's `readings` and `total`,
each entry's `groups` and the text of a reference are only tested.

### Lists, replies, revisions and notices
It's proved that:
- `GET /notes` has just the notes that the member may see, newest first, and a note's replies are oldest
  first. Neither list loses or repeats a note between its parts.
- Wherever a note is shown, `replies` and `last_reply` go by just the direct replies that the caller may
  see now.
- A revision is accepted just if its author can see the note and is still in any group that it has, the
  `revision` sent is the present one and is under 100, and the words have no mistake and up to 200
  citations. They're read as a new note's are.
- A revision adds one to `revision` and sets `edited`. It keeps the note's author, `posted`, group and
  `reply_to`, and who may see it. If it changes the subject, it records the old one and the time.
- An author never has two notices of one note, or one of their own. They have one of each direct reply by
  someone else, dated when it was posted, if they may see both notes. Notices are newest first.

Who hears that their passage was taken up, and at what date, is only tested. So are a notice's `reason`,
`your_note` and `new`, and that a revision with the same subject changes no notice. So are the order and
codes of a revision's refusals, that a reply leaves its note as it was, and the count of replies that a
repeated request gets.

### Private groups
It's proved that:
- A route can open a private note, or what's kept of a removed one, only if its caller is now in that
  group. Only the store's rules and indexes, and the removal of a note, look inside without that test.
- The notes that a member may not see make no difference to any note, list of notes, page or notice that
  they're shown, or to whether they may post, revise or remove a note. That includes counts, order,
  cursors and refusals, even after a note is removed.
- A note is for the group that its author named. One that names no group is for everyone, unless it
  answers a private note. A private group's note is for that group alone, and so is any reply to it.
- A group stays private or open, and only its members write for it. Once a private group is made, only
  its members add to it.

It's only tested that the other routes give nothing away, that a private group's name and schedule are
hidden, and that a group is made private when the rabbi asks. So is that someone who leaves is taken out,
and can't see their note again by repeating a request. Two things aren't hidden. A list or a page takes
slightly longer for each private note that it passes over, and a member's limit of notes counts their own
in a group that they've left.

### Who may change what
It's proved of every route that only the rabbi changes the tables and schedules, adds a group or invites,
and that only its author adds, revises or removes a note. Every write checks the limit of 10,000 notes.
Who may join an open group or remove someone from a group is only tested, and so are accounts, surviving
a crash and requests that race.

The tests draw many texts and histories at random. They compare pages, lists and notices with a plain
model, and try every route with and without a private note.

## Known limits
Some citations are misread with no warning, so look at a note's `citations` once you've posted it.
- A number in prose can join a list. "In Genesis 7, 40 days of rain fall" also cites Genesis 40.
- A commentator is lost, with their links, unless their name comes just before the book's. Rashi is lost
  in "Rashi and Ramban on Gen 1:1" and in "Rashi's comment on Gen 1:1".
- A citation just before "Am" can be taken for a time and dropped, as in "gen 4:9 Am I my brother's
  keeper?". One is also dropped if its name has a soft hyphen or a zero-width space, as pasted text may.
- A form that isn't listed here may cite less or more than was meant, and isn't checked. "Genesis chs. 1-99"
  cites nothing, "Genesis 6 (verses 1-8)" cites the whole chapter, and "Gen 50:22 through Exod 1:7" cites
  two verses.
- The end of an unknown work's name, or part of a web address, can be taken for a book, as in "Midrash
  Tehillim 23:1". Two backticks that are typed for ayins hide what's between them.

The rabbi and members may also meet these:
- **An old rabbi can't be barred.** A start with a new `RABBI_NAME` adds a rabbi, and the old account
  keeps its role and its sessions.
- **Notices can fail with a very large library.** With 32 commentaries of 10,000 links each, someone who
  has written on all of their verses gets 507. Notices also slow down with tens of thousands of separate
  verses or earlier subjects, and so does the page of someone in dozens of groups.
- A notice may never be `new` if it comes of a new link, or shares a millisecond with one that was seen.
  Sending an older `through` makes seen notices `new` again.
- A change between two parts of a page, such as a revision, can repeat a note or skip one.
- Someone who is out of a private group can remove what they wrote there only by closing their account.
- A repeated request may not get its first response. It gets 409 if its sender has since left any group,
  and a `PUT` of links gets 422 if their verses have since been dropped. The first one still stands.
- A removed note's author can get its words for a day by repeating the request that posted it. A closed
  account's words may stay in the data folder until the next start.
- Where a note was removed before notes could be revised, the replies below it keep the subjects that it
  had passed on, and don't follow the notes that were above it.

## Routes
Bodies are JSON, and a caller sends their token as a bearer token. An error has `error` and `message`.
A list that has more comes with `next`, which you pass as `?from=`, and `?limit=` is from 1 to 100. A
write to the tables, groups or notes that repeats an `Idempotency-Key` header is done once.

| Route | Who | What |
|-|-|-|
| `POST /invitations` | rabbi | Makes a `code` that works once, within 30 days |
| `POST /join` | anyone | Takes `name`, `password` and `invitation`, and gives a `token` |
| `POST /login`, `POST /logout` | members | Logging in takes `name` and `password` |
| `POST /password` | members | Takes `old_password` and `new_password`, and gives a new `token` |
| `DELETE /me` | members | Takes `password`, and erases the account and its notes. A wrong or missing one gets 403 |
| `PUT`, `DELETE /members/:name/barred` | rabbi | Shuts a member out, or lets them back. Their notes stay |
| `PUT /books/:id` | rabbi | Takes `name`, `abbreviations` and `chapters`, which is each chapter's length |
| `PUT /commentaries/:id` | rabbi | The same. Leave out `chapters` for one that's cited by verse, as Rashi is |
| `PUT /commentaries/:id/links` | rabbi | Replaces its `links`, each `from` its sections `to` some verses |
| `GET /books`, `/commentaries`, `/commentaries/:id/links` | members | The tables |
| `POST /groups` | rabbi | Takes `name`, `private` and the first `members` |
| `GET /groups` | members | The open groups and the caller's own. The rabbi sees all |
| `PUT /groups/:id/members/:name` | its members | Adds someone. For an open group, so may they or the rabbi |
| `DELETE /groups/:id/members/:name` | that member, rabbi | Removes them |
| `PUT`, `DELETE /groups/:id/schedule/:date` | rabbi | Sets or clears the `reading` for that date's week, Sunday to Shabbat |
| `GET /groups/:id/schedule` | whoever sees the group | Its readings |
| `POST /notes` | members | Takes `text`, and optionally `title`, `group` and `reply_to` |
| `GET /notes`, `/notes/:id`, `/notes/:id/replies` | members | The notes that the caller may see |
| `PUT /notes/:id` | its author | Takes `text`, optionally `title`, and the `revision` that it replaces |
| `DELETE /notes/:id` | its author | Removes it |
| `GET /page` | members | The caller's page for this week, or for `?week=` any date |
| `GET /notices` | members | Who has answered the caller's notes or taken up their passages, newest first by `at` |
| `PUT /notices/seen` | members | Takes `through`, a notice's `at`. Only later notices are then `new` |

## Fine points
NOTES.md has the rules that must always hold, the limits on sizes, and some rarer cases.

### Running the server
It listens on `HOST` and `PORT` (127.0.0.1:8080), and keeps its data in the folder `DATA` (data).
`TIME_ZONE` (UTC) says when a new week begins. If the rabbi closes their account or loses its password,
start with a new `RABBI_NAME`. Data from earlier builds opens as it is, but going back to a build from
before notes could be revised takes a backup.

### More ways to cite
| You write | How it's read |
|-|-|
| `gen. 1.26`, `Bereshit (1:26a)` | It's one verse. A name may be cut to its first three or more letters |
| `Gen 1:26–2:3`, `Gen 1:26 to 2:3`, `Gen 1:26ff` | It's a range, and "ff" runs to the end of the chapter |
| `Gen 1:26-Gen 2:3`, `Gen 1:26 through Gen 2:3`, `from Gen 1:26 to Gen 2:3` | A range may name its book again. In a note, "to" then needs the "from" |
| `Gen 1:26--28`, `Gen 1:26 — 2:3` | A range may have a long dash. After a space, the far end needs a chapter and verse |
| `Genesis 2`, `genesis chapter 2` | A whole chapter's name can't be in lower case without "chapter" |
| `Genesis chapter 6, verse 8`, `Gen 6 vv. 5-8` | After a chapter's number, "verse", "verses", "v" or "vv" is a colon. Its case and the comma don't matter |
| `Gen 1:26 to verse 28`, `Gen 1:26 to ch. 2, v. 3`, `Gen 1:26 to chapter 2` | A far end may be in words, but may be "verse" only if the near end names one. A whole chapter runs to its end |
| `Gen 1, verse 1 to 6, verse 8` | It's Gen 1:1-6:8. Once "verse" or "v" has stood for a colon, it does to the end of the citation |
| `Gen 1:1, 3 and 5` | A number after a comma or "and" is another verse |
| `2 Sam 3:4`, `II Sam. 3:4` | These are the same |
| `Obadiah 15`, `Obadiah, v. 15` | In a book of one chapter, a lone number is a verse, unless it follows "chapter" |
| `Ramb. on Gen 1:1` | A commentator's name that's cut down needs its capital and the "on" |

Names may be in Hebrew, but numbers have to be digits. A "verse 5" anywhere else isn't a citation, as in
"Genesis, verse 5" or "Gen 1:1 and verse 5". A "chapter 2" later in a list is neither read nor checked,
so write "Genesis 1, verse 1; 2, verse 4".

Stars and underscores for italics or bold are passed over, so `*Genesis* 3` cites that chapter. So is a
stray one that touches a word. They're punctuation if they stand alone, between two digits or as a
bullet, and so is an underscore that joins words, as in a web address. `written` and `at` go by the
text as it was typed.

A number that begins a work's name belongs to that name after a comma, a colon and a space, "to" or
"through". So `Genesis 18: 2 Kings 4` cites two chapters, while `Genesis 18: 2` and `Genesis 18:2 Kings`
cite a verse.

A citation may run over a line break, but never past a blank line. A line with only spaces is blank.

### Corrections
A note, a reading or a link with an impossible citation gets 422 and isn't saved. `corrections` lists
each mistake, with its `field`, what was `written`, the character that it's `at`, a `code` and a
`message`. An unknown name before a chapter and verse, as in "Genisis 1:1", is a mistake too, but only
if it has a capital and comes just before the form with a colon. "Genisis 1, verse 1", "Genisis (1:1)"
and a misspelled Hebrew name are left as prose. So are the numbers after one of these words, in any
case, unless it names a work in the tables:

> after, also, and, at, before, but, by, cf, chapter, compare, for, from, in, like, now, of, on, see,
> since, so, then, to, unlike, until, verse, verses, with, yet

No rule can tell every word from a misspelled name, so any other capitalized word is returned, even in
"Tuesday 7:30".

### How long an aside lasts
An aside begins after "cf.", "e.g." or "see also".
- One that begins inside round or square brackets lasts until they close, but not past a blank line.
- One that's directly followed by a list, whose lines begin with `1.`, `1)`, `-`, `•` or `*`, takes in
  all of each such line, up to the first line with other text. Those numbers are never chapters or verses.
- Failing those, one that begins a sentence lasts to that sentence's end, or to a blank line.
- Any other lasts as long as its run of citations, and not past a closing bracket, a dash or a blank
  line. So does a heading such as "See also:", with a blank line and no list after it. Its run begins
  the next paragraph.

A sentence ends at a `.`, `?` or `!` that's followed by a space or a line break, perhaps after a closing
quote or bracket, unless it's part of a citation, "cf." or "e.g.". That's a guess. Any other abbreviation
ends one too soon, so Gen 1:1 is in the subject of "See also Sanh. 2a; Gen 1:1", unless "Sanh. 2a" is in
backticks. And a line with no such mark runs on into the next.

### Revising
A note's `revision` starts at 1. Each revision adds one and sets `edited`, and its words are read
afresh, as a new note's are. Leaving out the title removes it. The id, author, `posted`, group and
`reply_to` stay the same. A refusal changes nothing, and is the first of these that applies:
1. 400 for a body that's malformed or too long, or has any other field.
2. 404 if the caller can't see the note.
3. 403 if it's someone else's, or is for an open group that its author has left.
4. 409 `stale_revision` if `revision` isn't the present one, or `too_many_revisions` if that's 100.
5. Whatever posting its citations would get, such as 422.

A page goes by every note's present words. A removed note counts, for its replies, with the last subject
that it had.

### Counts of replies
Wherever a note is shown, `replies` is how many notes answer it directly, and `last_reply` is the latest
`posted` among them, or is left out if there are none. Only the notes that the caller may see count, so
a private group's reply counts just for its members. A removed reply doesn't count, and a barred
member's does. Neither field can be sent.

### Who gets a notice
Each verse or commentary's section in a subject is dated from when it last came into that subject, by
posting or by revising. One that a revision keeps has its old date, however it's now cited. A verse
that comes in by a link has the date of what links to it.

An author gets one notice of someone else's note if it answers one of theirs, and its `at` is then that
note's `posted`. Failing that, they get one if the two present subjects share a verse or section, and
the other note's date for it is no earlier than their own. Its `at` is the earliest such date. So a
change of subject may move a notice or take it away, and any other revision does neither.
