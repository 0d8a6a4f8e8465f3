# Reviews

Bugs 1 to 4 and gap 10 have since been mended, and each is marked. The rest are as they were found.

## 9 January 2027, at f1a1e7d

I read the rules and the views, and drove the built page in Chromium. I tried labels on odd lines and
odd text, keepers, corrections, deleting and pasting again, backups between two browsers, a backup
and saved data cut short, two tabs, full storage, Back after a withdrawal, bad addresses, issuing
twice, and printing (four pages, and in dark mode). With 464,000 words in 58 transcripts, which
nearly fills storage, no step took over 4 s. With six handouts of 40,000 words each, none took over
9 s. I didn't try another browser, a crash, or an earlier release.

Below, “the line” is `Kuia: tahi rua toru whā rima ono`, and each browser starts at a first visit.

### Bugs

**1. After a restore, correcting a transcript into deleted words doesn't bring their withdrawal
back, and the withdrawn words can be issued.** *Mended.*

- In browser A, paste the line, withdraw “rua toru” from every use, and delete the transcript.
- In browser B, paste the line with “wha” for “whā”, record classroom agreement to all of it, and
  download a backup.
- In A, restore that backup and say yes to both questions. Open the transcript, and correct “wha” to
  “whā”. Select “rua toru”.

Right answer: those two words are withdrawn. README.md says, “If a correction gives a transcript the
words of a deleted one, that one's withdrawals come back.”

What it did: nothing was withdrawn, and there was no notice. The panel said “Agreed for classroom
use”, and “Kuia: … rua toru” was issued and “In use”. If B pastes any other transcript first, the
same steps do bring the withdrawal back.

**2. If a paste's line breaks aren't plain newlines, an extract is printed under the wrong speaker.**
*Mended.*

- Paste `Kuia: Kei te pai.`, then U+2028 (Unicode's line separator), then `Moko: Kei te aha koe?`.
  A vertical tab (U+000B) does the same. Some word processors use those two for Shift+Enter.
- Record classroom agreement to all of it, select “Kei te aha koe?”, and issue it.

Right answer: “Moko: Kei te aha koe?”. The text has two lines, and README.md says that no label “is
borrowed from an earlier line”.

What it did: it showed the transcript as one line, and issued “Kuia: … Kei te aha koe?”, which gives
the grandchild's question to the elder. Nothing warned of it. U+2029, U+0085 and a form feed also
fail to end a line. CR and LF are fine.

### For the owner to decide

I saw each of these. Each follows a rule or a limit in README.md, but could hurt a family.

1. **A longer copy of an interview ignores its withdrawals.** Paste the line and withdraw “rua toru”.
   Then paste it with five more words after it. That's accepted without a word, and once it's agreed,
   “rua toru” can be issued from it. The withdrawal says “No handout has any of these words”. A first
   page, followed later by the whole interview, would do this. So does a paste of under five words.
2. **After a deletion, one changed character loses the withdrawals,** with no notice. A macron, a
   final full stop and a missing space (“Kuia:tahi”) each did. So did a wording that the transcript
   had between two corrections. README.md says that a copy “may differ in spacing”, but that holds
   only while the spaces fall between the same words.
3. **An old backup undoes a withdrawal if the saved archive can't be read.** The restore asks its usual
   question, and doesn't say that it can't check. A new or cleared browser has nothing to check
   against either.
4. **Another computer's backup can narrow a deleted withdrawal.** A withdraws “rua toru” from every
   use, and deletes the line. B pastes it, agrees to classroom use, and withdraws those words from
   online use only. A restores B's backup, and they're agreed for the classroom. The question
   mentions protections, acknowledgments and names, but not withdrawals.
5. **Two computers can lock each other out.** From one backup, A records a withdrawal and B issues a
   handout of those words. Each then refuses the other's backup, and B's handout stays “In use”.
6. **Two tabs that save at the same instant lose a withdrawal,** in six tries of six. Both tabs said
   “The passage is withdrawn”, and neither warned. And when a withdrawal can't be saved because
   storage is full, its tab warns, but another tab still offers to print the handout.
7. **One correction of two distant slips counts as rewording all that's between them.** Select three
   lines, and change a word in the first and a word in the third. A handout of only the middle line
   then says “Its words have since been corrected”, even once they're agreed afresh. Withdrawing a
   word of the third line lists it, though SPEC.md asks for exactly the handouts that contain it.
8. **A label can name the wrong speaker.** If two people share a line, as in “Kuia: Kei te pai. Moko:
   Kei te aha koe?”, Moko's words print as “Kuia: … Kei te aha koe?”. If a wrapped line happens to
   begin “māmā: kia tūpato koe.”, its last two words print as “māmā: … tūpato koe.”
9. **An unagreed label is left off, and the page doesn't say so.** It happens whenever a family
   agrees to just a phrase from the middle of a line. The owner has since settled that it stays off.

## 9 January 2027, a second review, at 4f91674

I read the rules and the views, and drove the released page in Chromium, where the first review
hadn't been. Its bugs and gaps weren't tried again, and the numbers below go on from its own.

Nothing went wrong with these:

- Killing the browser just after a withdrawal, an issue and a deletion. Each was kept, though the
  issued draft came back too. A frozen tab heard of a withdrawal when it woke.
- Archives, drafts and backups made by five earlier releases, apart from gap 15.
- Freeing room after a failed save, double clicks on a restore and a withdrawal, a phone's touch
  screen, three time zones, composed macrons, control characters, and searching both tables.
- Select all and copy, on a transcript, a draft and a handout that needs recall. No words came out.
- 20 interviews of 8,000 words, with 4,000 corrections and 1,000 handouts. No step took over 5 s.

I had no browser but Chromium. “The line” is still `Kuia: tahi rua toru whā rima ono`.

### Bugs

**3. Once a withdrawal has come back and been lifted, a correction doesn't bring back someone
else's, and the withdrawn words can be issued.** *Mended.*

- Paste the line, have Hine withdraw “tahi rua toru whā”, and delete the transcript.
- Paste it with “wha” for “whā”, have Mere withdraw “rua toru”, and delete that too.
- Paste the line again. Hine's withdrawal comes back. Lift it, and record classroom agreement to all
  of the line. Then correct “whā” to “wha”, and select “rua toru”.

Right answer: those two words are withdrawn. Mere's withdrawal has never come back or been lifted,
and README.md says, “If a correction gives a transcript the words of a deleted one, that one's
withdrawals come back.”

What it did: nothing was withdrawn, and there was no notice. “Kuia: … rua toru” was issued and “In
use”. Mere's does come back if Hine withdrew “rima ono” instead, or if the last step is a deletion
and a paste. Unlike bug 1, this takes only one browser, and no backup.

**4. The Phrases screen freezes the tab, for over a minute, if a long interview is kept whole.**
*Mended.*

- Have one interview of 12,000 words, agreed for all four uses, with 500 phrases of three words each.
  I made those in a backup, and restored it.
- Choose “Select all the words”, and “Keep whole”. Then open Phrases.

Right answer: the list in a second or so. Without that one mark, it takes 0.2 s.

What it did: it took 78 s. With 8,000 words and 300 phrases, it took 13 s, and as long again at the
next visit.

**5. Going back to a phrase's address can leave another phrase selected.** This one is small.

- In Phrases, open “Kuhu mai,”. Choose Phrases again, and open “Kia tūpato,”.
- Go back two steps at once, as the Back button's menu does.

Right answer: “Kuhu mai,” is selected, as it is after a reload of that address.

What it did: the address was the one for “Kuhu mai,”, but “Kia tūpato,” stayed selected.

### For the owner to decide

I saw each of these too.

10. **A large archive that can't be read stops a restore from being saved.** I cut five characters
    off a saved archive that took 2.9 of the 5 MB, and restored a good backup of it. The page said
    both “The backup is restored” and that it couldn't save. A new tab still had only the samples,
    and removing those couldn't be saved either. Nothing on the page discards the unreadable text.
    *Mended.*
11. **Deleting a transcript doesn't erase it from the unreadable copy.** A small archive recovers
    from that damage. But after a deletion that says “Its words … will be erased”, “Download what
    couldn’t be read” still gives the words, even withdrawn ones.
12. **Pasting the original file can bring back only some withdrawals.** Paste the line with “wha”,
    correct the macron, withdraw “ono”, and delete it. Paste the corrected line, withdraw “rua toru”,
    and delete it. Paste the original. The page says that an earlier withdrawal stands, which sounds
    complete, but only “ono” is withdrawn.
13. **A respelling can change the meaning, and keep the family's agreement.** “keke” (cake) to “kēkē”
    (armpit), and “1.5” to “15”, each needed no fresh agreement. The glossary then read “he kēkē”,
    “a cake”. Lifting that phrase didn't flag the handout, which could still be printed with it.
14. **The check for copies can be wrong either way.** A second elder's recital of the same prayer was
    refused, and the page pointed to the other family's transcript and wishes. A withdrawn line of 15
    words was accepted as new when its macrons were typed as “ä” and “ö”, or as double vowels.
15. **A deletion by the first release (3f6fef9) left no withdrawal.** The exact text, pasted into
    today's page, had none and got no notice. README.md says only that the oldest “may match only the
    exact text”. Deletions by the four later releases did bring theirs back.
16. **Only a printed handout's last page has its number and its terms of use.** With a long glossary,
    they were alone on page 4, so the page with the elder's words had neither.
