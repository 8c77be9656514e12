# Notes

## Open questions
- **Is the 5 of "Gen 1:1-5, verse 3" a chapter's number?** Taken as no. After a verse, a number in a
  range or a list is still a verse if it can be a later one, and the words after it are prose. So
  "Gen 1:26 to 2, verse 3" ends at 2:3, but "Gen 1:1 to 2, verse 3" ends at 1:2 unless it says
  "chapter 2". That doesn't apply to a citation that begins as "Gen 1, verse 1" does, whose later
  "2, verse 3" is always 2:3, unless its line ends at the 2.
- **Is "Gen 1:1 to Gen 6:8" a range?** Taken as yes in a reading or a link, and in a note only after
  "from", since "Compare Gen 1:27 to Gen 2:7" is two citations. The cost is that "the shift from
  Gen 1:27 to Gen 2:7" is a range.
- **May a list go on with "chapter", as in "Gen 1:1 and chapter 2, verse 4"?** Taken as no, since
  only a range's far end was asked for. That has one citation, Genesis 1:1, and is saved even if the
  rest is impossible.
- **Is the rabbi outside a private group?** Taken as yes, unless they're one of its members. The
  rabbi sees its name, members and schedule, but not its notes, and can't add anyone to it later.
- **Does "outside it" mean people or pages?** Taken as people. A member of a private group sees its
  notes, marked as private, anywhere on their own page, even beside another group's reading.
- **What's a close treatment?** The spec doesn't say. It's judged from a note's citations alone, by
  the rule in README.md.
- **How do authors hear?** By a list of notices that they fetch. The service sends no mail, so a
  forgotten password can't be reset either.
- **Is a name that isn't in the tables an impossible citation?** Taken as yes, within README.md's
  limits, so that a typo doesn't silently keep a note off its pages. The cost is that "Berakhot 1:1"
  needs backticks until the rabbi adds that work.
- **Should a Hebrew name that isn't in the tables be returned?** Taken as no, since Hebrew has no
  capitals to tell it from any other word. So "בראשת 1:1" cites nothing, and nor does "בבראשית 1:1",
  with its prefix, unless the rabbi lists that form.
- **May the only rabbi close their own account?** Taken as yes. Nobody can then invite or change the
  tables until the operator adds another, as README.md says.
- **Should a member's notes have a limit on their total size?** Taken as no, since members are invited.
  One who fills every limit takes up 2 GB of memory and adds about a second to others' pages. Barring
  them leaves their notes, and if they close their account, other writes wait about two seconds.
- **Does the time that a reply takes count as a hint of a private note?** Taken as no. `GET /notes`, a
  note's replies and the notices pass over the notes that their caller may not see, at about a
  microsecond each.

## Rules that must always hold
1. A note that I write for a private group is never shown to, or hinted at to, anyone outside it.
2. A range covers exactly the verses that the rabbi's tables have between its two ends.
3. If I cite something impossible, with a colon or in words, my note comes back for correction and
   nothing is saved.
4. My page has every note on my groups' readings that I may see, from any year, and each just once.
5. On my page, close treatments come before passing references.
6. I hear, once, when someone else answers my note or takes up its passage, if I may see their note.
7. Only the rabbi changes the tables and schedules, and nobody else can write or remove my notes.
8. A citation covers the same verses whether I write it with a colon or in words.

## Other rules
- Someone who joins a private group sees its earlier notes. Someone who leaves sees none, not even
  their own, and can then remove those only by closing their account.
- A private group that loses its last member stays closed for good.
- Only a group's members write for it. An open group's notes are for the whole synagogue.
- A reply to a private note is for that group. A reply to any other note may be for a private group.
- A note can't be edited. Removing one leaves its replies where they were on pages.
- "Newest" and "later" go by the server's clock, to the millisecond. Notes that tie have a fixed order,
  and each counts as later than the other. If the clock is set back, an author still hears of a reply,
  but not of a note on their passage that's dated before their own.
- A note's replies are listed oldest first, and `GET /notes` newest first. A `from` that isn't a cursor
  gets the first part of a list, except on a page, where it gets 400.
- An aside, after "cf.", "e.g." or "see also", lasts as long as its list of citations, and not past a
  closing bracket, a dash or a blank line.
- A note needn't cite anything. Unless it's a reply, it's then on no page.
- A range stays within one book, and a reading cites books and not commentaries.
- A lone "2:4" with no name before it isn't a citation. Nor is "Tuesday 7:30 pm".
- A list goes on over a line break, so the "2." of a numbered list joins a citation that ends in a
  comma or a semicolon. It stops at a number before "am" or "pm", in any case.
- A whole chapter's number comes right after its name, so "*Genesis* 3" and "Genesis (3)" cite nothing.
- A citation in words may run over a line break, but not past the end of a sentence, as in
  "Genesis 6. Verse 8", "Genesis. Chapter 3" or "Rashi. On Gen 1:1". But "Amos. 1:1" is a citation.
- The reference of "Gen 1:26 to chapter 2" ends at the table's last verse, as in Genesis 1:26-2:25. It
  stays in words if that chapter is dropped. That of "Obadiah chapter 1" is Obadiah 1:1ff.
- An abbreviation that the rabbi lists wins over a cut-down name. One that fits two works is returned
  for correction.
- Corrections to chapter lengths and links apply to older notes too. A citation then covers whichever
  of its verses the table still has. New names, and changes to how citations are read, apply only to
  new notes.
- Books, commentaries and groups can't be removed, and a group can't be renamed.
- A work has up to 1,000 chapters of 1,000 verses, and 50 abbreviations. A commentary has up to 10,000
  links, and a reading up to 1,000 characters.
- A member has up to 10,000 notes. Each has up to 20,000 characters, 200 more in its title, and 200
  citations. A note can't be answered once it and those above it are about over 500 passages.
