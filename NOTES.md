# Notes

## Open questions
- **Does a blank line just after "See also:" end the aside, if no list follows?** Taken as no, so the
  citations that begin the next paragraph stay out of the subject. The ticket ends a sentence's aside
  at a blank line, but here that would make passing references the subject, which they weren't before.

## Rules that must always hold
1. A note that I write for a private group is never shown to, or hinted at to, anyone outside it.
2. A range covers exactly the verses that the rabbi's tables have between its two ends.
3. If I cite something impossible, with a colon or in words, my note or revision comes back for
   correction and nothing is saved.
4. My page has every note on my groups' readings that I may see, from any year, and each just once.
5. On my page, close treatments come before passing references.
6. I hear, once, when someone else answers my note or takes up its passage, if I may see their note.
7. Only the rabbi changes the tables and schedules, and nobody else can write or remove my notes.
8. A citation covers the same verses whether I write it with a colon or in words.
9. After any revisions, every page is what it would be if each note had been posted with its present
   words.
10. Only I can revise my note. Doing so never changes who may see it, or hints at a reply that I can't
    see.
11. A revision that leaves the subject as it was gives nobody a notice, takes none away, and makes none
    new again.
12. A note's `replies` and `last_reply` are up to date as soon as a reply is posted or removed, and are
    the same wherever I'm shown that note.
13. Being answered never changes a note's `revision`, its `edited` or its place on a page.
14. My account is never closed without my password.
15. Italics and bold never change how my citations are read.
16. No citation is put together from two paragraphs.

## Other rules
- The rabbi is outside a private group unless they're one of its members. They see its name, members
  and schedule, but not its notes, and can't add anyone to it later.
- A member of a private group sees its notes, marked as private, anywhere on their own page, even
  beside another group's reading.
- Someone who joins a private group sees its earlier notes. Someone who leaves sees none, not even
  their own, and can then remove those only by closing their account.
- A private group that loses its last member stays closed for good.
- Only a group's members write for it. An open group's notes are for the whole synagogue.
- A reply to a private note is for that group. A reply to any other note may be for a private group.
- A removed note still passes its last subject down to its replies, along with the present subjects of
  the notes above it. That subject and its place in the discussion are all that's kept of it, and only
  while it has a note below it. The same goes for the notes of a closed account.
- Where a note was removed before notes could be revised, those below it keep all that it had passed
  on, and don't follow the notes that were above it.
- A write that repeats an `Idempotency-Key` within a day gets its first response, with the words and
  the count of replies that it had then, even if the note has been revised or answered since.
- A verse keeps its date if a revision only reaches it through a link. If "Gen 1:4" becomes
  "Gen. Rab. 3:6", which is linked to it, just the section is dated from the revision.
- A notice's `your_note` is the note that was answered. Otherwise it's the one of mine that came first
  to any of the verses or sections that set the notice's `at`.
- The service sends no mail. Authors fetch their notices, and a forgotten password can't be reset.
- The only rabbi may close their own account.
- After five wrong passwords, a try at closing an account is allowed every 30 seconds. One that comes
  sooner waits, or gets 429.
- "Newest" and "later" go by the server's clock, to the millisecond. Notes that tie have a fixed order,
  and each counts as later than the other. If the clock is set back, an author still hears of a reply,
  but not of a note on their passage that's dated before their own.
- A note's replies are listed oldest first, and `GET /notes` newest first. A `from` that isn't a cursor
  gets the first part of a list, except on a page, where it gets 400.
- An aside's list may have blank lines before and between its items. One that's inside brackets ends
  when they close, even partway along a line.
- A note needn't cite anything. Unless it's a reply, it's then on no page.
- After a verse, a number in a range or a list is still a verse if it can be a later one, and the words
  after it are prose. So "Gen 1:26 to 2, verse 3" ends at 2:3, but "Gen 1:1 to 2, verse 3" ends at 1:2
  unless it says "chapter 2". In a citation that begins as "Gen 1, verse 1" does, a later "2, verse 3"
  is always 2:3, unless its line ends at the 2.
- "Gen 1:1 to Gen 6:8" is a range in a reading or a link. In a note it's one just after "from", even in
  "the shift from Gen 1:27 to Gen 2:7".
- "Gen 1:1 and chapter 2, verse 4" cites only Genesis 1:1, and is saved even if the rest is impossible.
- "Berakhot 1:1" needs backticks until the rabbi adds that work. A Hebrew name with a prefix, as in
  "בבראשית 1:1", cites nothing unless the rabbi lists that form.
- A range stays within one book, and a reading cites books and not commentaries.
- A lone "2:4" with no name before it isn't a citation. Nor is "Tuesday 7:30 pm".
- A list goes on over a line break, so the "2." of a numbered list joins a citation that ends in a
  comma or a semicolon, unless that list is an aside's. It stops at a number before "am" or "pm", in
  any case.
- A whole chapter's number comes right after its name, so "Genesis (3)" cites nothing.
- A citation in words may run over a line break, but not past the end of a sentence, as in
  "Genesis 6. Verse 8", "Genesis. Chapter 3" or "Rashi. On Gen 1:1". But "Amos. 1:1" is a citation.
- The reference of "Gen 1:26 to chapter 2" ends at the table's last verse, as in Genesis 1:26-2:25. It
  stays in words if that chapter is dropped. That of "Obadiah chapter 1" is Obadiah 1:1ff.
- An abbreviation that the rabbi lists wins over a cut-down name. One that fits two works is returned
  for correction.
- Corrections to chapter lengths and links apply to older notes too, and to what their revisions count
  as having kept. A citation then covers whichever of its verses the table still has. New names, and
  changes to how citations are read, apply only when a note is posted or revised.
- Books, commentaries and groups can't be removed, and a group can't be renamed.
- A work has up to 1,000 chapters of 1,000 verses, and 50 abbreviations. A commentary has up to 10,000
  links, and a reading up to 1,000 characters.
- A member has up to 10,000 notes. Each has up to 20,000 characters, 200 more in its title, and 200
  citations. A note can't be answered while it and those above it are about over 500 passages, by
  their present subjects. That never stops a revision.
- A member's notes have no limit on their total size, and that includes the earlier subjects that are
  kept to date their verses.
- The time that a reply takes doesn't count as a hint of a private note.
