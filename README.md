# Study Notes by Passage

An HTTP service for a synagogue's study groups. Members post notes on verses, on commentaries and on
each other's notes. The service reads the citations in each note, and gives every member a weekly
page of the discussions that overlap their groups' readings, from this year or any other.

## Running it

    stet build
    RABBI_NAME=rabbi RABBI_PASSWORD='a long password' TIME_ZONE=America/New_York tmp/main

It listens on `HOST` and `PORT` (127.0.0.1:8080), and keeps its data in the folder `DATA` (data).
The rabbi's account is made at the first start. If it's closed or its password is lost, start with a
new `RABBI_NAME`, which adds another rabbi. `TIME_ZONE` (UTC) says when a new week begins. Data from
before notes could be revised opens as it is, but going back to such a build takes a backup.

This session needs curl and python3:

```sh
api() { curl -s -X "$1" "127.0.0.1:8080$2" -H "Authorization: Bearer $token" ${3:+--json "$3"}; echo; }
field() { python3 -c "import json, sys; print(json.load(sys.stdin)['$1'])"; }

# The rabbi supplies the tables, and starts a group.
token=$(curl -s 127.0.0.1:8080/login --json '{"name": "rabbi", "password": "a long password"}' | field token)
api PUT /books/genesis '{"name": "Genesis", "abbreviations": ["Gn", "Bereshit"], "chapters": [31, 25, 24]}'
api PUT /commentaries/rabbah '{"name": "Genesis Rabbah", "chapters": [15, 5, 9]}'
api PUT /commentaries/rabbah/links '{"links": [{"from": "Gen. Rab. 3:6", "to": "Gen 1:4"}]}'
group=$(api POST /groups '{"name": "Parashah", "private": false}' | field id)
api PUT /groups/$group/schedule/2027-10-30 '{"reading": "Gen 1:1-2:3"}'
code=$(api POST /invitations | field code)

# Ann joins and writes. Her last note comes back for correction.
token=$(curl -s 127.0.0.1:8080/join --json '{"name": "ann", "password": "her own password", "invitation": "'$code'"}' | field token)
api PUT /groups/$group/members/ann
api POST /notes '{"text": "Gen. Rab. 3:6 says that the first light was hidden away."}'
api POST /notes '{"title": "On Gen 3:7", "text": "Their eyes were opened (cf. Gen 1:31-2:1)."}'
api POST /notes '{"text": "What of Gen 1:32?"}'
api GET '/page?week=2027-10-30'
```

## Routes
Bodies are JSON, and a caller sends their token as a bearer token. An error has `error` and
`message`. A list that has more comes with `next`: pass that as `?from=`. `?limit=` is up to 100.
A write to the tables, groups or notes that repeats an `Idempotency-Key` header is done once.

| Route | Who | What |
|-|-|-|
| `POST /invitations` | rabbi | Makes a `code` that works once, within 30 days |
| `POST /join` | anyone | Takes `name`, `password` and `invitation`, and gives a `token` |
| `POST /login`, `POST /logout` | members | Logging in takes `name` and `password` |
| `POST /password` | members | Takes `old_password` and `new_password`, and gives a new `token` |
| `DELETE /me` | members | Takes `password`, and erases the account and its notes. A wrong or missing one gets 403 |
| `PUT`, `DELETE /members/:name/barred` | rabbi | Shuts a member out, or lets them back. Their notes stay |
| `PUT /books/:id` | rabbi | Takes `name`, `abbreviations` and `chapters`, which is each chapter's length |
| `PUT /commentaries/:id` | rabbi | The same. Leave out `chapters` for one that's cited by verse, as Rashi is |
| `PUT /commentaries/:id/links` | rabbi | Replaces its `links`, each `from` its sections `to` some verses |
| `GET /books`, `/commentaries`, `/commentaries/:id/links` | members | The tables |
| `POST /groups` | rabbi | Takes `name`, `private` and the first `members` |
| `GET /groups` | members | The open groups and the caller's own. The rabbi sees all |
| `PUT /groups/:id/members/:name` | its members | Adds someone. For an open group, so may they or the rabbi |
| `DELETE /groups/:id/members/:name` | that member, rabbi | Removes them |
| `PUT`, `DELETE /groups/:id/schedule/:date` | rabbi | Sets or clears the `reading` for that date's week, Sunday to Shabbat |
| `GET /groups/:id/schedule` | whoever sees the group | Its readings |
| `POST /notes` | members | Takes `text`, and optionally `title`, `group` and `reply_to` |
| `GET /notes`, `/notes/:id`, `/notes/:id/replies` | members | The notes that the caller may see |
| `PUT /notes/:id` | its author | Takes `text`, optionally `title`, and the `revision` that it replaces |
| `DELETE /notes/:id` | its author | Removes it |
| `GET /page` | members | The caller's page for this week, or for `?week=` any date |
| `GET /notices` | members | Who has answered the caller's notes or taken up their passages, newest first by `at` |
| `PUT /notices/seen` | members | Takes `through`, a notice's `at`. Only later notices are then `new` |

## Citations
| Written | Means |
|-|-|
| `Gen 1:26`, `gen. 1.26`, `Bereshit (1:26a)` | One verse. A name may be cut to its first three or more letters |
| `Gen 1:26-28`, `Gen 1:26–2:3`, `Gen 1:26 to 2:3`, `Gen 1:26ff` | A range. "ff" runs to the end of the chapter |
| `Gen 1:26-Gen 2:3`, `Gen 1:26 through Gen 2:3`, `from Gen 1:26 to Gen 2:3` | A range that names its book again. In a note, "to" needs the "from" |
| `Gen 1:26--28`, `Gen 1:26 — 2:3` | A range with a long dash. After a space, the far end needs a chapter and verse |
| `Gen 2`, `Gen 1-3`, `Genesis chapter 2` | Whole chapters. The name can't be in lower case without "chapter" |
| `Genesis chapter 6, verse 8`, `Gen 6 vv. 5-8` | After a chapter's number, "verse", "verses", "v" or "vv" is a colon. Its case and the comma don't matter |
| `Gen 1:26 to verse 28`, `Gen 1:26 to ch. 2, v. 3`, `Gen 1:26 to chapter 2` | A range's far end in words. It may be "verse" only if the near end names one. A whole chapter runs to its end |
| `Gen 1, verse 1 to 6, verse 8` | Gen 1:1-6:8. Once "verse" or "v" has stood for a colon, it does to the end of the citation |
| `Gen 1:1, 3; 2:4` | A list. A number after a comma or "and" is another verse |
| `2 Sam 3:4`, `II Sam. 3:4`, `Obadiah 15`, `Obadiah, v. 15` | In a book of one chapter, a lone number is a verse, unless it follows "chapter" |
| `Gen. Rab. 3:6` | A commentary's section, and the verses that it's linked to |
| `Rashi on Gen 1:1` | That verse, and any others that the comment is linked to. A name that's cut down needs its capital and the "on" |

Names may be in Hebrew, but numbers have to be digits. A note shows how its citations were read.
A "verse 5" anywhere else isn't a citation, as in "Genesis, verse 5" or "Gen 1:1 and verse 5". Nor is
a "chapter 2" later in a list, so write "Genesis 1, verse 1; 2, verse 4".

Stars and underscores for italics or bold are passed over, so `*Genesis* 3` cites that chapter. So is a
stray one that touches a word. They're punctuation if they stand alone, between two digits or as a
bullet, and so is an underscore that joins words, as in a web address. `written` and `at` go by the
text as it was typed.

A number that begins a work's name belongs to that name after a comma, a colon and a space, "to" or
"through". So `Genesis 18: 2 Kings 4` cites two chapters, while `Genesis 18: 2` and `Genesis 18:2 Kings`
cite a verse.

A citation may run over a line break, but never past a blank line. A line with only spaces is blank.

A note, a reading or a link with an impossible citation gets 422 and isn't saved. `corrections` lists
each mistake, with its `field`, what was `written`, the character that it's `at`, a `code` and a
`message`. An unknown name before a chapter and verse, as in "Genisis 1:1", is a mistake too, but only
if it has a capital and comes just before the form with a colon. "Genisis 1, verse 1", "Genisis (1:1)"
and a misspelled Hebrew name are left as prose. So are the numbers after one of these words, in any
case, unless it names a work in the tables:

> after, also, and, at, before, but, by, cf, chapter, compare, for, from, in, like, now, of, on, see,
> since, so, then, to, unlike, until, verse, verses, with, yet

No rule can tell every word from a misspelled name, so any other capitalized word is returned, even in
"Tuesday 7:30". To keep something from being read as a citation, put it in backticks.

## Replies
Wherever a note is shown, `replies` is how many notes answer it directly, and `last_reply` is the latest
`posted` among them, or is left out if there are none. Only the notes that the caller may see count, so
a private group's reply counts just for its members. A removed reply doesn't count, and a barred
member's does. Neither field can be sent.

## Revising
A note's `revision` starts at 1. Each revision adds one and sets `edited`, and its words are read
afresh, as a new note's are. Leaving out the title removes it. The id, author, `posted`, group and
`reply_to` stay the same. A refusal changes nothing, and is the first of these that applies:
1. 400 for a body that's malformed or too long, or has any other field.
2. 404 if the caller can't see the note.
3. 403 if it's someone else's, or is for an open group that its author has left.
4. 409 `stale_revision` if `revision` isn't the present one, or `too_many_revisions` if that's 100.
5. Whatever posting its citations would get, such as 422.

## Pages and notices
A note's *subject* is what its title cites, or failing that its text, leaving out its *asides*. Those
come after "cf.", "e.g." or "see also":
- One that begins inside round or square brackets lasts until they close, but not past a blank line.
- One that's directly followed by a list, whose lines begin with `1.`, `1)`, `-`, `•` or `*`, takes in
  all of each such line, up to the first line with other text. Those numbers are never chapters or verses.
- Failing those, one that begins a sentence lasts to that sentence's end, or to a blank line.
- Any other lasts as long as its run of citations, and not past a closing bracket, a dash or a blank
  line. So does a heading such as "See also:", with a blank line and no list after it. Its run begins
  the next paragraph.

A sentence ends at a `.`, `?` or `!` that's followed by a space or a line break, perhaps after a closing
quote or bracket, unless it's part of a citation, "cf." or "e.g.". That's a guess. Any other abbreviation
ends one too soon, so Gen 1:1 is in the subject of "See also Sanh. 2a; Gen 1:1", unless "Sanh. 2a" is in
backticks. And a line with no such mark runs on into the next.

A page goes by every note's present words. It lists each once, newest first by `posted` within these
three kinds:
1. `close`: at least half of its subject's citations have at least half of their verses in one
   group's reading.
2. `passing`: one of its citations shares a verse with a reading.
3. `reply`: it's below a note whose subject shares a verse with a reading, at any depth. A removed note
   counts with the last subject that it had.

Each verse or commentary's section in a subject is dated from when it last came into that subject, by
posting or by revising. One that a revision keeps has its old date, however it's now cited. A verse
that comes in by a link has the date of what links to it.

An author gets one notice of someone else's note if it answers one of theirs, and its `at` is then that
note's `posted`. Failing that, they get one if the two present subjects share a verse or section, and
the other note's date for it is no earlier than their own. Its `at` is the earliest such date. So a
change of subject may move a notice or take it away, and any other revision does neither.

## What's proved, and what isn't
The proofs take the store and the server library on trust. They're about calls that return, so they
say nothing of a crash, a limit on time or memory, or how long a response takes. Several rules share
these gaps:
- Most proofs are about the function that works out a response. That its handler gives it the request's
  inputs, saves what it accepts and sends its answer as JSON is only tested.
- They start from the citations that were found in a note, a reading or a link. Finding those is only
  tested, apart from the numbers under "Ranges". REVIEWS.md lists some that are misread.
- They say which notes are shown, and in what order. That a note is shown with its own words is only
  tested, and no proof or test checks that it's shown with its author's name.

**Ranges**
- Proved: a range is accepted just when both of its ends are in the table, in order. It covers exactly
  the table's verses between them, even across chapters. A citation's `verses` is how many those are,
  and each verse that it shares with a reading is counted once.
- Proved: the numbers of "1:26", "1.26" or "1, verse 26" are read as the same verse. A range from there
  to a later "28", or to "verse 28", "2:3" or "chapter 2, verse 3", is read with those two ends.
  So is "1, verse 26 to 2, verse 3", on one line, even where the 2 could be a later verse.
- Only tested: splitting text into words and numbers, finding a work's name and where a citation
  begins, and passing the numbers on from there. So are whole chapters, "ff", lists, asides such as
  "cf.", long dashes and a far end that names its book. So are passing over italics and bold, stopping
  at a blank line, and telling the 2 of "2 Kings" from a verse.

**Corrections**
- Proved: a new note gets 422 just if a mistake is found in its title or its text. One with no mistake
  and up to 200 citations is accepted if it isn't a reply, and names no group or one that its author is
  in, so long as they're under their limit of notes.
- Proved of every route: a note is posted or revised only if its title and text were read to the end
  and no mistake was found. All of its citations are then in the tables.
- Only tested: that each impossible citation or misspelled name is noticed, and that a reading or a
  link with a mistake is returned.

**Revising**
- Proved: a revision is accepted just if its author can see the note and is still in its group, if it
  has one, the `revision` sent is the present one and is under 100, and the new words have no mistake
  and up to 200 citations. So no note above or below it stops it. It's read as a new note is.
- Proved of every route, and checked on every write: a revision adds one to `revision` and sets
  `edited`. It keeps its note's author, `posted`, group and `reply_to`, and who may see it.
- Only tested: the order of the refusals, and their statuses and codes other than 422.

**Pages**
- Proved: a page has each note that the member may see and that's on one of their groups' readings for
  that week, from any year, and no other. Whether it's `close`, `passing` or `reply` follows the rules
  above, counted verse by verse in the tables, through the rabbi's links. So does a note's subject.
- Proved: a page goes by each note's present words, and by a removed note's last subject. The exception
  is a reply below a note that was removed before notes could be revised. It keeps the subjects that
  were above it then.
- Checked on every write: a removed note's last subject and place are kept while it has a note below it.
- Proved: the order is `close`, `passing` and `reply`, and newest first within each. Following `next`
  loses and repeats no note, so long as none changes its kind between two requests. A revision can
  change that, and so can a change to the readings, the tables or the member's groups.
- Proved: an otherwise good reply is refused just if the notes above it are about over 500 passages.
  For a reply that names a group or answers a private note, that's only tested.
- Checked on every page: no reading cites a commentator, such as Rashi.
- Only tested: which week it is, a page's `readings` and `total`, each entry's `groups`, and the text
  of a reference.

**Lists and notices**
- Proved: `GET /notes` lists just the notes that the member may see, newest first, and a note's replies
  are listed oldest first. Neither loses or repeats a note from one part to the next.
- Proved: an author never has two notices of one note, or one of their own. They have one of every
  direct reply by someone else, if they may see both notes, and its `at` is the reply's `posted`.
  Notices are listed newest first by `at`.
- Proved: a revision records the subject that it replaces, and when, so that verses can be dated. It
  records nothing if the subject has the same citations in the same order.
- Only tested: dating verses from that record, who hears that their passage was taken up and at what
  date, and that a revision with the same subject changes no notice. So are a notice's `reason`,
  `your_note` and `new`.

**Counts of replies**
- Proved: `replies` is the number of notes that answer a note directly and that the caller may see now,
  and `last_reply` is the latest `posted` among them, or is left out if there are none. That holds for a
  note by itself, in either list, on a page, in a notice, and as it's sent back once it's posted or
  revised, so they all agree.
- Only tested: that a note keeps its `revision`, its `edited` and its place on a page when it's
  answered, and that a repeated request gets the count that it had then.

**Private groups**
- Proved: a route can open a private note, or what's kept of a removed one, only if its caller is now in
  that group. Just the store's own rules, its indexes and the removal of a note can look inside
  without that test.
- Proved, in src/privacy.stet: the notes that a member may not see make no difference to a note, a
  list of notes or replies, a page or their notices, or to whether they may post, revise or remove a
  note. That covers counts, order, cursors and refusals, and `replies` and `last_reply`. So posting,
  revising or removing a private note changes none of those for an outsider. Nor does removing any note
  give away a hidden reply below it.
- Proved: a note is for the group that its author named, and if that's private, for nobody else. One
  that names no group is for everyone, unless it answers a private note.
- Proved of every route: a group stays private or open. Once a private group is made, only its members
  add to it. Only a group's members write for it. A private group's note is saved for that group alone,
  and so is any reply to it.
- Only tested: that the other routes, and the few lines of each handler around those proofs, give away
  nothing of a private note, and that a private group's name and schedule are hidden. So is that a
  group is made private when the rabbi asks, and that someone who leaves or is removed is taken out.
- No proof or test checks that someone who has left can't see their own private note again by repeating
  an `Idempotency-Key`, though the code refuses that.
- Not hidden: a list or a page takes slightly longer for each private note that it passes over. A
  member's limit of 10,000 notes counts their own in a group that they've left.

**Who may change what**
- Proved of every route, and checked on every write: only the rabbi changes the tables and schedules,
  adds a group or invites. Only its author adds, revises or removes a note.
- Checked on every write: the limit of 10,000 notes.
- Only tested: who may add someone to an open group, or remove someone from any group.

Accounts, including the password that closes one, surviving a crash and requests that race are only
tested. Generated passages are written with colons and in words, and have to be read as the verses that
were meant. Generated prose has to be read the same in italics and bold, to cite just what its paragraphs
do by themselves, and to have the asides that were meant. Pages, notices, lists and counts of replies are
compared with a plain model on generated histories with revisions and removals, whole and in parts. Every
route is tried with and without a private note, and has to send an outsider the same.
