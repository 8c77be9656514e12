# Reviews
Fixed since: the first review's bugs 1 and 2, the second's 1 to 3, closing an account with a wrong
password, and `Compare Genesis 1 to 2 Samuel`.

## 2027-01-09, of 6f3cb63
Everything below was seen on the built server.

**Tried, with nothing wrong:** pages, lists, notices and counts of replies against a separate model,
over 150 random histories with revisions, removals, private groups, links and corrected tables. Also
strangers, odd names, dates and cursors, racing revisions, keys and invitations, a kill while posting
and while erasing an account, a second copy, a data file cut short, and data from before revising. A
discussion 9,000 deep was fine. A page took 1.3 s over 64,000 notes, and 0.9 s with 400,000 links.
No private note showed. About 250 ways of writing a citation gave bugs 1 to 3.

### Bugs, worst first
1. **A book's name in italics cuts a citation in two, with no warning.** `*Genesis* 1:26-2:3` and
   `*Rashi* on Genesis 1:1` are read rightly, but these aren't:
   - Post `*Genesis* 1:26 through *Genesis* 2:3`, or `*Gen* 1:26-*Gen* 2:3`. It should be Genesis
     1:26-2:3, as it is without the stars (rule 2). It's saved as two single verses, and is missing from
     the page of a group that reads Gen 2:1. The backwards `*Gen* 2:3-*Gen* 1:26` gets 201, and not 422.
   - Link `Rashi on Gen 1:1` to `Exod 12:2`, and post `Rashi on *Genesis* 1:1`. It should be on the page
     for Exod 12, and an earlier author on Exod 12:2 should hear of it (rules 4 and 6). It's saved as
     plain Genesis 1:1, and neither happens. So is `Rashi on _Gen._ 1:1`.
2. **A numbered or bulleted list after "See also:" counts as the note's subject.** Post
   `Exod 3:14 is my text.\n\nSee also:\n1. Gen 1:1\n2. Gen 1:3`, or the same with `•`. README.md leaves
   those two out of the subject, so the note should be `passing` for Gen 1, as it is with `*` bullets.
   All three are its subject. It's `close`, above an older note on Gen 1:1, whose author gets a notice.
   `-` bullets do the same, though NOTES.md does say that a dash ends an aside.
3. **A citation just before the word "Am" can be dropped.** `gen 4:9 Am I my brother's keeper?` should
   cite Genesis 4:9, as `gen 4:9 is his question` does. It's saved with no citation, so it's on no page.
   So is `Genesis 4 Am I my brother's keeper?`, and with `gen 4:99` it gets 201, and not 422 (rule 3).
   NOTES.md excuses only a later number in a list, and "Tuesday 7:30 pm".
4. **Leaving an open group spoils a member's repeated requests.** Ann posts a note for everyone with an
   `Idempotency-Key`, leaves any open group, and repeats the post. NOTES.md and the ticket say that she
   gets her first response. She gets 409 `already_done`. The note isn't saved twice.

### For the owner to decide
- **A wrong password can close an account.** Within ten minutes of logging in, `DELETE /me` with
  `{"password": "not the password"}` gets 204 and erases every note. The grace is deliberate in the code,
  but README.md says only that the route takes `password`.
- **A revision between two parts of a page can repeat a note or skip one.** One that goes from `close` to
  `passing` came in both parts, and one that goes the other way came in neither. README.md called that
  ruled out by proof, and now doesn't.
- **Some citations are saved as other verses, or as none.** Only the note's `citations` shows it.
  - As README.md or NOTES.md says: `Gen 1:1 to 2, verse 3` is 1:1-2, and
    `Gen 1, verses 1-3 and 6, verses 4-5` is 1:1-3 and 1:6. `Gen 1:1 and chapter 2, verse 99` is accepted.
    `Genesis 6 (verses 1-8)` and `Genesis chapter 6: verse 99` are all of chapter 6. `Genisis 1, verse 1`
    and `בבראשית 1:1` cite nothing.
  - As only the tests say: `Gen 50:22 through Exod 1:7` and `Gen 1:26—Gen 2:3` are each two single verses.
  - Backticks that are typed for an ayin hide what's between them, so
    ``The `Akedah (Gen 22:1) shaped Ya`akov`` cites nothing.
- **Someone who's taken out of a private group can't remove what they wrote there,** except by closing
  their account. If its last member is taken out, nobody can ever read its notes again.
- **A notice that comes of a new link may never be `new`.** It has its note's old date, so it arrives as
  already seen if the author has marked a later one.
- **A reply can stay on a passage that its discussion has left.** A is answered by B, and B by C. If B was
  removed before notes could be revised, C stays on A's old page when A moves, against rule 9.
- **One member can slow others' notices, and barring them doesn't help.** With 100 notes on a whole
  commentary of 10,000 links, each given 100 subjects, another author's `GET /notices` took 6 s. With
  400 it took 17 s. That takes a script.
- **An author's own notices slow with the square of their separate verses in one work.** 20,000 took
  1.3 s, 40,000 took 6 s, and 100,000 (500 notes) got 504 after 30 s. The limits allow that, but no book
  of the Tanakh is long enough.
- **A removed note's words outlast it by up to a day,** for its author, who gets them with 201 by
  repeating the post's `Idempotency-Key`. NOTES.md says that only its subject and place are kept.

## 2027-01-09, again, of 9994a08
The code is the same, so the bugs above stand. Everything below was seen on the built server.

**Tried, with nothing wrong:** data from the first release and from before replies were counted, a limit
on file size, a member barred or gone in the middle of a request, keys that are reused or follow a 422,
clashing names of works, about 65 readings and links, and one group's cursor on another's schedule. So
was erasing a discussion 10,000 deep, or 2,500 deep with 200 citations a note. No private note showed,
and no acknowledged write was lost. About 300 sentences, mostly with prose, paragraphs or links around a
citation, gave bugs 1 to 3 and 5.

### Bugs, worst first
1. **After a chapter and a colon, the 2 of "2 Kings" is taken for a verse.** Post
   `The haftarah for Genesis 18: 2 Kings 4`. It should cite Genesis 18 and 2 Kings 4, as it does with
   `II Kings`. It's saved as Genesis 18:2 alone. It's missing from the page for 2 Kings 4, and an earlier
   author there hears nothing (rules 4 and 6). `Genesis 18: 2 Kings 99` gets 201, and not 422 (rule 3).
   The good `Genesis 18: 2 Kings 4:1-37` gets 422 `unknown_name`.
2. **A "cf." list counts as the subject from the first thing in it that isn't read as a citation.** Post
   ``Exod 3:14 is my text (cf. `Berakhot 1:1`; Gen 1:1).``, with the backticks that the service asks
   for. README.md leaves Gen 1:1 out of the subject, so the note should be `passing` for Gen 1, as it is
   with the two swapped. It's `close`, above an older note on Gen 1:1, whose author gets a notice
   (rule 5). So is one with `(cf. Rashi and Ramban on Gen 1:1)`. `(cf. Berakhot 2a; Gen 1:1)` and
   `(cf. Kimhi on Gen 1:1)`, with no Kimhi in the tables, also put Gen 1:1 in the subject.
3. **A range runs on into the next paragraph.** Post
   `Genesis 1\n\nThrough 10 utterances the world was made.` It should cite Genesis 1, as it does with a
   period after the heading. It's saved as Genesis 1-10. So it's only `passing` for Gen 1, it's on the
   page for Gen 6:9-11:32, and an author on Gen 7:1 gets a notice. The good
   `Genesis 18\n\nTo 3 strangers Abraham opens his tent.` gets 422 `backwards_range`. NOTES.md lets a
   list or a citation in words cross a line break, and says nothing of a range or a blank line.
4. **With a large library, a regular author can't get any notices.** Add 32 commentaries, each with
   10,000 links to single verses of the Torah, which the limits allow. Ann has 48 notes that cover the
   Torah four chapters at a time, and Ben answers one. She should hear of it (rule 6). `GET /notices` gets
   507 `over_memory`, even with `?limit=1` and after a restart. With 31 commentaries it works. If all the
   links are to Genesis, a note on each of its twelve weekly readings is enough.
5. **A soft hyphen in a book's name drops the citation, with no warning.** That's U+00AD, which comes
   with text pasted from some web pages, and which the author can't see. `Deuter\u00adonomy 6:4` should be
   Deuteronomy 6:4, as it is with that character after the name. It's saved with no citation, so it's on
   no page, and with 6:99 it gets 201 (rule 3). A zero-width space drops it too.
6. **A repeated `PUT` of links can say "Nothing was saved" when they were.** Save a link to a chapter's
   last verse with an `Idempotency-Key`, shorten that chapter, and repeat the request. NOTES.md says that
   it gets its first response, 204. It gets 422 `no_such_verse`.

### For the owner to decide
- **No route can shut out a rabbi.** After a start with a new `RABBI_NAME`, as README.md advises for a
  lost password, barring the old account gets 403 `outranked`. Its session still works, and still
  invites. So a rabbi who has left, or whoever has stolen their password, keeps the role.
- **A notice can be marked as seen before it was shown.** If two replies share a millisecond, a list of
  notices may have just the first. Marking it seen covers the second, which is then never `new`. That
  happened in 13 of 500 tries with two replies at once. Also, an older `through`, as from a second
  device, makes seen notices `new` again.
- **More citations are saved as other verses, or as none.** Only the note's `citations` shows it.
  - Prose is taken for numbers: `In Genesis 7, 40 days of rain fall` also cites Genesis 40, and
    `Compare Genesis 1 to 2 Samuel` is Genesis 1-2.
  - A commentator is lost, and so are their links: Rashi in `Rashi and Ramban on Gen 1:1` or
    `Rashi's comment on Gen 1:1`, and Ibn Ezra in `Abraham ibn Ezra on Genesis 3`.
  - A work that isn't in the tables is taken for a book: `Midrash Tehillim 23:1` is Psalms 23:1.
  - Impossible ones are accepted: `Genesis chs. 1-99` is in no form that README.md lists, and nor is
    `"Genesis" 1:99`, `Genesis: 1:99`, `Genesis 1, vs. 99` or `Gen 1:26 thru 2:99`.
  - Web addresses are read as prose. One that ends in `/Rashi_on_Genesis.1.1` is plain Genesis 1:1, and
    one that ends in `/Rashi_on_Genesis.1.1.1` or `/Ex7kq2` gets 422.
- **A closed account's words stay in the data folder for a time.** A private note's text was still there
  after its erasure and a clean stop. It went at the next start.
- **A page slows with each of the member's groups.** With 20,000 notes and 330,000 links on Genesis, it
  took 1.7 s for five groups, and got 504 after 30 s for a hundred.
