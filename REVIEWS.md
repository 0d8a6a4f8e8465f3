# Reviews

## 9 January 2027, at f1a1e7d

I read the rules and the views, and drove the built page in Chromium. I tried labels on odd lines and
odd text, keepers, corrections, deleting and pasting again, backups between two browsers, a backup
and saved data cut short, two tabs, full storage, Back after a withdrawal, bad addresses, issuing
twice, and printing (four pages, and in dark mode). With 464,000 words in 58 transcripts, which
nearly fills storage, no step took over 4 s. With six handouts of 40,000 words each, none took over
9 s. I didn't try another browser, a crash, or an earlier release.

Below, “the line” is `Kuia: tahi rua toru whā rima ono`, and each browser starts at a first visit.

### Bugs

**1. After a restore, correcting a transcript into deleted words doesn't bring their withdrawal
back, and the withdrawn words can be issued.**

- In browser A, paste the line, withdraw “rua toru” from every use, and delete the transcript.
- In browser B, paste the line with “wha” for “whā”, record classroom agreement to all of it, and
  download a backup.
- In A, restore that backup and say yes to both questions. Open the transcript, and correct “wha” to
  “whā”. Select “rua toru”.

Right answer: those two words are withdrawn. README.md says, “If a correction gives a transcript the
words of a deleted one, that one's withdrawals come back.”

What it did: nothing was withdrawn, and there was no notice. The panel said “Agreed for classroom
use”, and “Kuia: … rua toru” was issued and “In use”. If B pastes any other transcript first, the
same steps do bring the withdrawal back.

**2. If a paste's line breaks aren't plain newlines, an extract is printed under the wrong speaker.**

- Paste `Kuia: Kei te pai.`, then U+2028 (Unicode's line separator), then `Moko: Kei te aha koe?`.
  A vertical tab (U+000B) does the same. Some word processors use those two for Shift+Enter.
- Record classroom agreement to all of it, select “Kei te aha koe?”, and issue it.

Right answer: “Moko: Kei te aha koe?”. The text has two lines, and README.md says that no label “is
borrowed from an earlier line”.

What it did: it showed the transcript as one line, and issued “Kuia: … Kei te aha koe?”, which gives
the grandchild's question to the elder. Nothing warned of it. U+2029, U+0085 and a form feed also
fail to end a line. CR and LF are fine.

### For the owner to decide

I saw each of these. Each follows a rule or a limit in README.md, but could hurt a family.

1. **A longer copy of an interview ignores its withdrawals.** Paste the line and withdraw “rua toru”.
   Then paste it with five more words after it. That's accepted without a word, and once it's agreed,
   “rua toru” can be issued from it. The withdrawal says “No handout has any of these words”. A first
   page, followed later by the whole interview, would do this. So does a paste of under five words.
2. **After a deletion, one changed character loses the withdrawals,** with no notice. A macron, a
   final full stop and a missing space (“Kuia:tahi”) each did. So did a wording that the transcript
   had between two corrections. README.md says that a copy “may differ in spacing”, but that holds
   only while the spaces fall between the same words.
3. **An old backup undoes a withdrawal if the saved archive can't be read.** The restore asks its usual
   question, and doesn't say that it can't check. A new or cleared browser has nothing to check
   against either.
4. **Another computer's backup can narrow a deleted withdrawal.** A withdraws “rua toru” from every
   use, and deletes the line. B pastes it, agrees to classroom use, and withdraws those words from
   online use only. A restores B's backup, and they're agreed for the classroom. The question
   mentions protections, acknowledgments and names, but not withdrawals.
5. **Two computers can lock each other out.** From one backup, A records a withdrawal and B issues a
   handout of those words. Each then refuses the other's backup, and B's handout stays “In use”.
6. **Two tabs that save at the same instant lose a withdrawal,** in six tries of six. Both tabs said
   “The passage is withdrawn”, and neither warned. And when a withdrawal can't be saved because
   storage is full, its tab warns, but another tab still offers to print the handout.
7. **One correction of two distant slips counts as rewording all that's between them.** Select three
   lines, and change a word in the first and a word in the third. A handout of only the middle line
   then says “Its words have since been corrected”, even once they're agreed afresh. Withdrawing a
   word of the third line lists it, though SPEC.md asks for exactly the handouts that contain it.
8. **A label can name the wrong speaker.** If two people share a line, as in “Kuia: Kei te pai. Moko:
   Kei te aha koe?”, Moko's words print as “Kuia: … Kei te aha koe?”. If a wrapped line happens to
   begin “māmā: kia tūpato koe.”, its last two words print as “māmā: … tūpato koe.”
9. **An unagreed label is left off, and the page doesn't say so.** That's README.md's open question.
   It happens whenever a family agrees to just a phrase from the middle of a line.
