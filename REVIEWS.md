# Reviews

## 2027-01-08, at e972066

I drove the built page in headless Chromium. I tried odd CSV files, the same file twice, repeats with odd capitals, spaces and emoji, all five exports, a project file cut short, removing a study and getting it back, keys under menus and dialogs, two tabs, and storage that was really full. I also tried 10,000 rows of 104 columns, splitting 3,000 passages, and an answer of 9,600 words, and no step took over 3 seconds. In 560 random steps of reading, skipping, looking back, merging, removing and Undo, the comparison and the order of reading matched a separate model. I found two bugs.

### Bugs

**1. Two columns with the same header become one question, so Skip repeats codes an answer that she never saw.**

Import this file, and keep the guess, which codes both "Why?" columns.

    Drivers,Why?,Fares,Why?
    Good,No problems with them at all,Bad,They cost far too much
    Bad,They are rude to me,Good,No problems with them at all

Tick Skip repeats, invent "Happy with drivers" on the first answer, and press Done three times.

- **Right:** the fourth answer is shown. It's about fares, and "an answer whose words are new for its question is never passed over" (see the ticket's case 6). The theme is 1+ of 2. At the least, the import should say that it's taking two columns as one question.
- **Seen:** "Passed over 1 repeat", and every answer has been read. The theme is "2 of 2 (100%), Complete", which counts the person who said that the drivers are rude. A Yes on Look back does the same, and Findings offers just one "Why?". The import gives no warning. With an id column it warns of repeated ids, but says nothing of the headers.

Surveys often repeat a follow-up such as "Why?" or "Other (please specify)".

**2. A study with a long name can't be saved as a project file.**

Paste two answers, and give the survey a name of 232 bytes or more, such as 232 a's, or this question of 140 characters:

    Что, по вашему мнению, следует изменить в работе городского общественного транспорта, чтобы вы пользовались им чаще, чем личным автомобилем?

Then choose Study, and "Save a project file".

- **Right:** the file arrives, with its name cut short. README.md promises that for the exports, and the same study's counts do download. The project file is the only way to keep a study before starting another, and a study can't be renamed.
- **Seen:** no file arrives, and the page says nothing. With 231 bytes it works. This was on Linux with no window, so another browser may shorten the name itself, or ask for a new one.

### For the owner to decide

I saw each of these. README.md names the first five.

- **Should passed-over answers count on the curve?** Take "Late", "Dear" and ten "N/A", and invent a theme on each of the first two. After three Dones it says "Leveling off", though two of the three answers that she saw gave a new theme. She might stop reading too soon.
- **Should a later export with no ids count people again?** After a warning, a file of 2 people and then the same file with 1 more make 5 respondents.
- **Should a later export bring back a removed answer?** It does, with no warning, which matters if the person had withdrawn.
- **Should signs and decimals sort as numbers?** A score's groups come as -1, -2, 1.5, 1.25, and "1,000" comes before "200".
- **Are two rare clashes acceptable?** When two tabs tagged at the same instant, one change was lost with no message, 10 times out of 10. And someone whose id is "#2" looks just like the second person with no id, in the respondent table.
- **Should typed answers be guarded everywhere?** Cancel and a reload ask first. But they're lost unasked if she presses "Try it on a sample survey", if she also chooses a file and adds it, or if another tab starts a study.
- **Should a tab with full storage hear of another tab's change?** It keeps its work, and goes on saying that it couldn't store it, even once she has made room. It never says that the other tab is the reason. Downloading a project file is then the only way to keep that work.
- **Should spaces around a header matter?** If a later export has "Why? " for "Why?", every answer is added again with no warning, under a second question that looks the same.
- **Should a group called "All" be told apart from the total?** The comparison file has two rows for each theme that both say "All".
