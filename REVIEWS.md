# Reviews

All five bugs below have since been fixed, and the owner has settled the questions. Enter and the group called "All" were changed. The rest stay as they are, and README.md's limits name those that can lose or miscount an answer.

## 2027-01-08, at e972066

I drove the built page in headless Chromium. I tried odd CSV files, the same file twice, repeats with odd capitals, spaces and emoji, all five exports, a project file cut short, removing a study and getting it back, keys under menus and dialogs, two tabs, and storage that was really full. I also tried 10,000 rows of 104 columns, splitting 3,000 passages, and an answer of 9,600 words, and no step took over 3 seconds. In 560 random steps of reading, skipping, looking back, merging, removing and Undo, the comparison and the order of reading matched a separate model. I found two bugs.

### Bugs

**1. Two columns with the same header become one question, so Skip repeats codes an answer that she never saw.**

Import this file, and keep the guess, which codes both "Why?" columns.

    Drivers,Why?,Fares,Why?
    Good,No problems with them at all,Bad,They cost far too much
    Bad,They are rude to me,Good,No problems with them at all

Tick Skip repeats, invent "Happy with drivers" on the first answer, and press Done three times.

- **Right:** the fourth answer is shown. It's about fares, and "an answer whose words are new for its question is never passed over" (see the ticket's case 6). The theme is 1+ of 2. At the least, the import should say that it's taking two columns as one question.
- **Seen:** "Passed over 1 repeat", and every answer has been read. The theme is "2 of 2 (100%), Complete", which counts the person who said that the drivers are rude. A Yes on Look back does the same, and Findings offers just one "Why?". The import gives no warning. With an id column it warns of repeated ids, but says nothing of the headers.

Surveys often repeat a follow-up such as "Why?" or "Other (please specify)".

**2. A study with a long name can't be saved as a project file.**

Paste two answers, and give the survey a name of 232 bytes or more, such as 232 a's, or this question of 140 characters:

    Что, по вашему мнению, следует изменить в работе городского общественного транспорта, чтобы вы пользовались им чаще, чем личным автомобилем?

Then choose Study, and "Save a project file".

- **Right:** the file arrives, with its name cut short. README.md promises that for the exports, and the same study's counts do download. The project file is the only way to keep a study before starting another, and a study can't be renamed.
- **Seen:** no file arrives, and the page says nothing. With 231 bytes it works. This was on Linux with no window, so another browser may shorten the name itself, or ask for a new one.

### For the owner to decide

I saw each of these. README.md names the first five.

- **Should passed-over answers count on the curve?** Take "Late", "Dear" and ten "N/A", and invent a theme on each of the first two. After three Dones it says "Leveling off", though two of the three answers that she saw gave a new theme. She might stop reading too soon.
- **Should a later export with no ids count people again?** After a warning, a file of 2 people and then the same file with 1 more make 5 respondents.
- **Should a later export bring back a removed answer?** It does, with no warning, which matters if the person had withdrawn.
- **Should signs and decimals sort as numbers?** A score's groups come as -1, -2, 1.5, 1.25, and "1,000" comes before "200".
- **Are two rare clashes acceptable?** When two tabs tagged at the same instant, one change was lost with no message, 10 times out of 10. And someone whose id is "#2" looks just like the second person with no id, in the respondent table.
- **Should typed answers be guarded everywhere?** Cancel and a reload ask first. But they're lost unasked if she presses "Try it on a sample survey", if she also chooses a file and adds it, or if another tab starts a study.
- **Should a tab with full storage hear of another tab's change?** It keeps its work, and goes on saying that it couldn't store it, even once she has made room. It never says that the other tab is the reason. Downloading a project file is then the only way to keep that work.
- **Should spaces around a header matter?** If a later export has "Why? " for "Why?", every answer is added again with no warning, under a second question that looks the same.
- **Should a group called "All" be told apart from the total?** The comparison file has two rows for each theme that both say "All".

## 2027-01-08, at a5f5817

The code is as it was for the review above, so I looked where that didn't, again with the built page in headless Chromium. I tried a finger on a phone's screen, later exports of one survey, cells pasted from a spreadsheet, and tables with stray quotation marks, other separators or extra header rows. I found three bugs, numbered on from those above, which are still open.

These held:

- Work survived killing the browser, and a removed answer stayed gone. Going Back to the page picked up another tab's change. With storage blocked, the page worked and said that it couldn't store.
- Hebrew, Hindi, HTML, control characters and `__proto__` came through the quotations file and a project file exactly.
- Scrolling reached all of 400 quotations of very uneven lengths. Holding down D or Enter decided just one answer.
- No step took over 2 seconds with 200 themes and 3,000 answers, or with 30,000 answers. The latter's project file, of 15 MB, opened again.

### Bugs

**3. A later export of the same survey is read differently from the first, with no warning, so a "Complete" count is wrong.**

*Answers are left out.* Import this file, and keep the guess, which codes both questions. Invent Fares on the first answer, and read all four.

    id,Why,Anything else?
    A,The fares are far too dear,Please run more buses on Sundays
    B,It is always so very late,The shelter has no roof

Add the same file with these two rows at its end, keep the guess again, and read on.

    C,I can never get a seat,No
    D,The drivers are rude to me,Too dear

- **Right:** four answers are added, since the study already codes "Anything else?", and D's "Too dear" makes Fares 2 of 4. At the least, the import should say that it's leaving out new answers to one of the study's questions.
- **Seen:** "Anything else?" is now unticked, and two answers are added. The only notice is "Leaving out 2 answers that the study already has". Then "Every answer has been read", and Fares is "1 of 4 (25%), Complete". D is in the base, and D's "Too dear" was never shown.

*People are counted twice.* Import this file, and choose Customer under "Who answered". Invent Fares on Ann's answer, and read both.

    ID,Customer,Why
    1,Ann,The fares are far too dear
    2,Bob,It is always so very late

Add the same file with the row `3,Cy,I can never get a seat`, and leave the form as it comes. Read on, and tag the answer about fares.

- **Right:** one answer is added, and Fares is 1 of 3, since a respondent counts once. Or else there's a warning, as README.md says: "You're warned if people may be counted wrongly".
- **Seen:** "Who answered" is back at ID, and all three rows are added with no warning. Fares is "2 of 5 (40%), Complete", and both are Ann.

The form does show its new guess each time, but nothing says that it differs from the study's.

**4. On a touch screen, scrolling changes the passage, so the wrong words are quoted.**

At 390 by 700 with touch, paste this answer and any second one.

    The buses are always late in the morning. The fares are far too dear for a family of four. The drivers are kind, though, and they wait for you when you run.

Tap the sentence about fares. The themes are below the answer, so put a finger on "drivers" and swipe straight up to reach them. Invent Fares. Press Done, invent "Late mornings", and go to Look back, which marks the first sentence. Swipe up from "drivers" again, and press Yes.

- **Right:** the swipes only scroll, as one that starts outside the answer does. The quotations are the second sentence and the first.
- **Seen:** the page scrolls, and the passage is replaced too. The exported quotation for "Late mornings" is "drivers". The one for Fares is "drivers" as well, or with a faster swipe "are far too dear for a family of four. The drivers". The highlight does move, but it's scrolling away as it does so.

This was Chromium's emulated touch, and not a real phone.

**5. If a question has a comma in it, answers can be cut at their commas.**

Paste this column, as it's copied from a spreadsheet, tick "It's a table with a header row", and keep the guess.

    What should we change, if anything?
    Nothing comes to mind
    Run more buses on a Sunday
    Keep the fares as they are
    The drivers are lovely, but always late

- **Right:** the fourth answer is whole, or the table is refused, as it is when only an answer has a comma. An import loses no answer, and a quotation has to match the original.
- **Seen:** the preview says "4 answers from 4 respondents", and shows three whole ones, with no warning. The study has "The drivers are lovely", and the complaint is gone. The one sign is a second column, "if anything?". A .csv file of this shape is cut too.

So is this .tsv file, though it has a tab in every row, shown here as →. Its ids are lost, and its answers become " and the seats are always dirty" and " but the drivers can be rude".

    id→What of the fares, seats, and drivers?
    A→Too dear, and the seats are always dirty
    B→Fine, but the drivers can be rude

Small batches are most at risk, since one answer with more commas than the header gets a table refused.

### For the owner to decide

I saw each of these.

- **Should Enter invent the theme that she typed?** If there's a theme "Unsafe", typing "Safe" and pressing Enter tags the passage as Unsafe, and makes no new theme. The list does show Unsafe first.
- **Should a pasted cell of two lines be one person?** A spreadsheet copies it in quotation marks. Unless she ticks that it's a table, it becomes two respondents with no warning, and each keeps one of the marks.
- **Should a quotation mark in tab-separated cells be just a character?** `"Never again"` loses its marks. Worse, if D writes `"Express is a joke`, and F's answer two rows later ends in `14"`, then E and F vanish, and their ids and words become part of D's answer, with no warning. Two ditto marks do the same.
- **Should extra header rows be noticed?** Some survey tools export two or three. They become respondents, such as "Response ID", and are in every base until she removes them.
- **Should Answers show the question?** It neither shows nor searches it, so one person's "Nothing" to two questions would look the same.
- **Should other scripts work as English does?** The Hindi full stop "।" doesn't end a sentence, so selecting a sentence takes the whole answer. With a Russian keyboard layout, the D key does nothing.
