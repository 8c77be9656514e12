# Notes

## Open questions
There are none.

## Rules that must always hold
1. A note that I write for a private group is never shown to, or hinted at to, anyone outside it, not
   even to someone who revises the note that it answers.
2. A range covers exactly the verses that the rabbi's tables have between its two ends.
3. A citation is read the same with a colon or in words, and with or without italics or bold.
4. No citation is put together from two paragraphs.
5. If I cite something impossible, my note or revision comes back for correction and nothing is saved.
6. My page has every note on my groups' readings that I may see, from any year, and each just once.
   After any revisions, it's what it would be if each note had been posted with its present words.
7. On my page, close treatments come before passing references.
8. I hear, once, when someone else answers my note or takes up its passage, if I may see their note. A
   revision that keeps the subject gives nobody a notice, takes none away, and makes none new again.
9. Only the rabbi changes the tables and schedules.
10. Nobody else can write, revise or remove my notes, and revising one never changes who may see it.
11. A note's `replies` and `last_reply` are up to date as soon as a reply is posted or removed, and are
    the same wherever I'm shown that note. A reply never changes its `revision`, its `edited` or its
    place on a page.
12. My account is never closed without my password.

## Other rules
These are the ones that neither SPEC.md nor README.md gives.

### Groups and accounts
- The rabbi is outside a private group unless they're one of its members, but does see its name, members
  and schedule.
- A private group's members see all of its notes, even those from before they joined. They're marked as
  private, and may be anywhere on a member's page, even beside another group's reading.
- Someone who leaves a private group sees none of its notes, not even their own. If it loses its last
  member, it stays closed for good.
- A reply to a note that isn't private may be for a private group.
- Books, commentaries and groups can't be removed, and a group can't be renamed.
- The service sends no mail, so a forgotten password can't be reset.
- After five wrong passwords, a try at closing an account is allowed every 30 seconds. One that comes
  sooner waits, or gets 429.

### Notes, lists and notices
- A note needn't cite anything. Unless it's a reply, it's then on no page.
- All that's kept of a removed note, or of a closed account's, is its last subject and its place in the
  discussion, and only while it has a note below it. Its replies inherit that subject, along with the
  present subjects of the notes above it.
- A write that repeats an `Idempotency-Key` within a day gets its first response, with the words and
  the count of replies that it had then, even if the note has been revised or answered since.
- A verse keeps its date if a revision only reaches it through a link. If "Gen 1:4" becomes
  "Gen. Rab. 3:6", which is linked to it, just the section is dated from the revision.
- A notice's `your_note` is the note that was answered. Otherwise it's the one of mine that came first
  to any of the verses or sections that set the notice's `at`.
- "Newest" and "later" go by the server's clock, to the millisecond. Notes that tie have a fixed order,
  and each counts as later than the other. If the clock is set back, an author still hears of a reply,
  but not of a note on their passage that's dated before their own.
- A `from` that isn't a cursor gets the first part of a list, except on a page, where it gets 400.

### Citations
- After a verse, a number in a range or a list is still a verse if it can be a later one, and the words
  after it are prose. So "Gen 1:26 to 2, verse 3" ends at 2:3, but "Gen 1:1 to 2, verse 3" ends at 1:2
  unless it says "chapter 2". In a citation that begins as "Gen 1, verse 1" does, a later "2, verse 3"
  is always 2:3, unless its line ends at the 2.
- "Gen 1:1 to Gen 6:8" needs no "from" to be a range in a reading or a link. In a note, a "from" always
  makes it one, even in "the shift from Gen 1:27 to Gen 2:7".
- A range stays within one book, and a reading cites books and not commentaries.
- A lone "2:4" with no name before it isn't a citation. Nor is "Tuesday 7:30 pm", or "Genesis (3)",
  since a whole chapter's number comes right after its name.
- A list of verses goes on over a line break, so the "2." of a numbered list joins a citation that ends
  in a comma or a semicolon, unless that list is an aside's. It stops at a number before "am" or "pm",
  in any case.
- A citation in words doesn't run past the end of a sentence, as in "Genesis 6. Verse 8",
  "Genesis. Chapter 3" or "Rashi. On Gen 1:1". But "Amos. 1:1" is a citation.
- An aside's list may have blank lines before and between its items. One that's inside brackets ends
  when they close, even partway along a line.
- An abbreviation that the rabbi lists wins over a cut-down name. One that fits two works is returned
  for correction.
- "Berakhot 1:1" needs backticks until the rabbi adds that work. A Hebrew name with a prefix, as in
  "בבראשית 1:1", cites nothing unless the rabbi lists that form.
- The reference of "Gen 1:26 to chapter 2" ends at the table's last verse, as in Genesis 1:26-2:25. It
  stays in words if that chapter is dropped. That of "Obadiah chapter 1" is Obadiah 1:1ff.
- Corrections to chapter lengths and links apply to older notes too, and to what their revisions count
  as having kept. A citation then covers whichever of its verses the table still has. A renamed work
  has its new name in every reference. But a note's words are read by new names, or by a new way of
  reading citations, only when it's posted or revised.

### Limits
- A work has up to 1,000 chapters of 1,000 verses, and 50 abbreviations. A commentary has up to 10,000
  links, and a reading up to 1,000 characters.
- A member has up to 10,000 notes, with no limit on their total size or on the earlier subjects that are
  kept to date their verses. Each has up to 20,000 characters, 200 more in its title, and 200 citations.
- A note can't be answered while it and those above it are about over 500 passages, by their present
  subjects. That never stops a revision.
