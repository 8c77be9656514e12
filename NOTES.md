# Notes

## Open questions
- **Is the rabbi outside a private group?** Taken as yes, unless they're one of its members. The
  rabbi sees its name, members and schedule, but not its notes, and can't add anyone to it.
- **Does "outside it" mean people or pages?** Taken as people. A member of a private group sees its
  notes, marked as private, anywhere on their own page, even beside another group's reading.
- **What's a close treatment?** The spec doesn't say. It's judged from a note's citations alone.
- **How do authors hear?** By a list of notices that they fetch. The service sends no mail.

## Rules that must always hold
1. A note that I write for a private group is never shown to, or hinted at to, anyone outside it.
2. A range covers exactly the verses that the rabbi's tables have between its two ends.
3. If I cite something impossible, my note comes back for correction and nothing is saved.
4. My page has every note on my groups' readings that I may see, from any year, and each just once.
5. On my page, close treatments come before passing references.
6. I hear, once, when someone else answers my note or takes up its passage.
7. Only the rabbi changes the tables and schedules, and nobody else can write or remove my notes.
