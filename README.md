# Second Pass

Second Pass is a web page for coding open survey answers. You read the answers one at a time, and tag passages with themes that you invent as you go. When you add or split a theme, the page brings back the answers that you read before it existed, for a quick yes or no. You end with counts, quotations, and a curve that shows whether new themes are still turning up.

It has no server, and your answers stay in the browser. It's written in Stet, whose pages are experimental, and it has only been tried in Chromium.

To start it, you need Stet and Node 22.15 or later. Run this in the project's folder, and open http://127.0.0.1:8080.

    stet run --watch

## A first study

1. Paste these three answers into the page, and click "Start reading".

       The bus is always late. The fares are too dear.
       The drivers are kind.
       I can't afford the fares.

2. Press D twice, to finish the first two answers without tagging them.
3. The third answer gives you an idea. Press T, type `Fares` and press Enter. The page tags it, and says "Queued 2 earlier answers for “Fares”."
4. Press D, and click "Look back for Fares". The first answer comes back, with its second sentence marked. Press Y to tag that, and then N for the answer about drivers.
5. Click "See the findings". Fares has "2 of 3 (67%)" and is "Complete". Its quotations are "The fares are too dear." and "I can't afford the fares."

The first screen also offers a larger sample, which is a made-up survey about buses. Press ? on any screen to see its keys.

## What is proved, and what is only tested

The proofs cover the main promises: who is counted, when a count is complete, that quotations are exact, and which answers come back. They also cover what each change does to a study. Each part below lists its proved rules, which hold for every input, and then those that are only tested.

The proofs stop short of the screen and the browser. So even for a proved rule, it's only tested that each button, key and form asks for the right change, and that the page shows the right figures and warnings. No proof says that the page never panics. The proofs about Copy, the warning of formulas and the names of downloads rely on Stet's experimental model of a page. The compiler itself checks that the page's code never uses the network, and that just one function stores the study.

The rules use four terms. A *passage* is the words that a tag is on, and a *no* rules an answer out of a theme. An answer has been *considered* for a theme once it has a tag or a no for it. A *base* is the number of people that a count is out of.

## Importing answers

Paste your answers, or choose a CSV or text file. For a table, say which column identifies the respondent, which columns to code, and which to compare by. The Study menu adds later answers or values.

These rules are proved.

- Every line, or every cell in the columns that you code, becomes one answer just as it's written, unless it's blank. One is left out only if the study already has those words from that person for that question, and just as many times as it has them.
- Rows with the same id are one person. Capitals in an id matter, and the spaces around it don't. A row or a line with no id is a person of its own, whose number is above every one in the study.
- No two columns of a table have the same name, and an answer's question is its column's name. So two columns of one file are never one question.
- Each cell of a column to compare by gives its row's author a value, without the spaces around it, and no other cell does. Someone with an answer keeps their last value that isn't blank, and nobody else gets any. Only an import gives values, and one that has only values changes no answer, tag or no.
- The study keeps your last choice for each header, and only an import changes those choices. A later file's form starts with them, and only new headers are guessed.
- "Who answered" is offered as it was for the latest table, if the file has that header, and otherwise as any header that last said so. A guess never displaces those, or your choice of "Each row is a different person".
- One warning counts exactly the ids that would answer a question more than once. Another counts exactly the new answers that have the very same text as one in the study, where either has no id.

These are only tested.

- Reading a file into cells isn't proved, and nor is joining the steps above into one import. "Limits" lists the files that can be misread.
- Files come one at a time, and several that are dropped together are all refused.
- The header row says whether a tab, a comma, a semicolon or a bar (|) separates the cells. There, outside quotation marks, a tab beats the others, and a comma or semicolon with a space after it is punctuation. A header with no separator makes a table of one column, which keeps the commas in its answers.
- A table is refused if a row has more cells than the header, or if it's under a title line.
- A column is named by its header, exactly as written, and a blank one is "Column 3" or the like. A header that comes again is "Why? (2)" and then "Why? (3)", from the left, skipping any name that the file already has.
- The id's column is guessed from its whole header. An id is preferred to an email address, and that to a name. No column is guessed to be one to compare by, and in one import a column has only one use.
- The preview names the first repeated id in the file, and warns if "Who answered" differs from the last table's. You can go on after any warning.
- The preview says how many people gain or change a value, and a file can be added just for that. It warns of those who are given two different values in a column, counting the stored one, and names the first. Going from "Not given" to a value is a gain, and has no warning.
- The last value is the one from the latest row of the latest file, and its capitals matter. People with no value are "Not given", and so is someone whose last cell says that.
- Adding a longer export with ids, as the form offers it, gives the same answers, people and groups as importing just that file with your first choices.
- Your choices outlast a reload and go with a project file, and Undo takes them back with their import. A study that was saved without its choices has its questions and its columns to compare by ticked. Who answered is taken to be the column that has its people's ids beside their answers, if there is one. Its other headers are guessed.

## Reading and tagging

On Read, click a sentence or drag across words, and then pick a theme (keys 1 to 9) or type a new one (T). Press D for the next answer. The Answers screen searches all the answers, and opens any of them.

These rules are proved.

- Each tag is just where you put it, and no change alters an answer's text or author. A passage is lost only if you remove its tag or its answer, or delete its theme.
- An answer takes its place in the order of reading when you first finish it, and it's then considered for every theme that exists. Opening it again doesn't rule it out of newer themes.
- An answer gets a no only when you finish it, say no to it, or remove a theme's last tag from it once it's been read. A repeat that's passed over can get one too. An unread answer never has one.

These are only tested.

- Enter invents the theme that you've typed, unless that's a theme's whole name, capitals aside, or you've moved to another choice. Themes that match in part are listed below it.
- Read lists every theme, and the answer stays in sight as you scroll down them.
- The left and right arrows select a sentence, even just after a click on a screen's tab. They choose a screen if you've reached the tabs by keyboard, or clicked one that shows no answer.
- With a finger, a tap selects a sentence, and a sideways drag selects words once it's lifted. Scrolling never changes the passage, and nor does a touch that's interrupted or that stops the page from coasting. The tests use Chromium's emulated touch.

## Looking back

Look back shows a theme's queue. Press Y to tag the marked passage, or N to rule the answer out. Once the likely ones are gone, you can skim and rule out six at a time.

It's proved that after you add, split or reopen a theme, its queue has every answer that's been read and has no passage in it. Each is there once, with the highest score first.

The scores are only tested. A word counts for more the more the theme's name, note and passages use it, and the fewer answers do. So each yes teaches the queue more words.

## Skipping repeats

Tick "Skip repeats" to deal with the same answer just once. An answer repeats another if it's to the same question, and is the same apart from capitals and surrounding spaces. Letters are compared one for one, so "É" is "é", but "ß" isn't "ss".

These rules are proved.

- Done passes over just the unread answers that come next, for as long as each has no tag and repeats one that's been read. So an answer whose words are new for its question is never passed over. "Carry on reading" passes over nothing.
- An answer that's passed over counts as read, in its turn. It gets just the tags and noes that the answer it repeats has now, or the one that was read first if there are several. So it's queued wherever that one is, though editing either of them later changes just that one.
- Passing over an answer changes no other, and the one that you finished is read just as it is with the tick off.
- On Look back, Yes tags the answer that's shown and its repeats in that queue, and no other.

These are only tested.

- A repeat's tags land on the matching words.
- No goes for the same repeats as Yes, but "No to all shown" takes just the answers that are shown.
- The page says how many repeats a Done has passed over, and how many a Yes or a No will go for.
- Read and Look back share the tick, which is off after a reload. Ticking changes nothing by itself, and isn't an Undo step.

## Changing themes

A theme's ⋯ menu renames, merges, splits or deletes it, always in the whole study.

These rules are proved.

- The themes are just those that you've made and kept, as you worded them.
- A merged theme has just the people who were in either theme. A tag for either carries over, but a no does only if it was a no to both. So a merge can make a complete count incomplete.
- A split happens exactly when every passage has been sorted, and each goes just where you put it. Both halves count as new themes, so a no to the old one is asked again.
- Ticking "Its meaning has changed, so ask again", as you rename or merge, reopens the theme. It keeps its passages and its place on the curve, and loses its noes. So it's incomplete until every answer with no passage in it has been considered anew.

These are only tested.

- A merge shows the count that it will give.
- In a split, every passage starts unsorted, and a button for each half puts all the rest there. Meanwhile just the newest notice shows, below the dialog.
- Deleting a theme asks first if it has any passage, and says how many.

## Removing an answer

You can remove an answer on Read or on Answers.

These rules are proved.

- Just that answer goes, unless it's the study's only one. The rest keep their words, authors, tags and noes.
- The order of reading closes up. On the curve, each later theme moves one place earlier, and none is left beyond the last answer.
- Someone's values go with their last answer, and nobody else's change.

It's only tested that you're asked first, and shown the author and the words, and that the answer is then gone from the downloads and the stored study.

## Findings

Findings has the counts, the quotations and the curve. You can narrow it to a question, a group or both, and the answers that meet your choices are *in view*. "Compare by" sets the questions, or one column's groups, side by side.

These rules are proved.

- A respondent counts once per theme, even after a merge. In any view or cell, a count is the number of different people with a passage there. Its base is the number with an answer there, read or not.
- A count is complete exactly when every answer that it covers has been considered. Until then its status says "Incomplete", and its percentage has a +.
- A comparison has a row for every theme, ranked by its count in view. Each group has just the answers in view that come under its label, and no answer is left out.
- A column's groups add up to All, in both counts and bases. Only the total is labeled "All".
- The curve has one step for each of today's themes, at the answer where it was invented. A merged theme takes the earlier place, and the second half of a split is new.
- The curve is leveling off if no theme turned up in the last fifth of the answers read, or the last ten if that's more. Otherwise it's rising. It's neither until there's a theme and ten answers have been reached.

These are only tested.

- The figures at the top, the counts, the strips and the quotations follow the view, and an empty view says so. The curve, the sentence under it and the other screens cover the whole study.
- Percentages are rounded to whole numbers, and an incomplete count has a + too. Numbers have commas on every screen.
- Pasted lines come under "No question". Each quotation shows its question, if the study has several.
- Narrowing and comparing change nothing in the study. A choice lasts until a reload, or until its question or group is gone, and Undo doesn't bring it back.
- After All comes each group that has someone in view. One that's called All keeps its place, and is labeled "Area: All" or "Question: All", in the export too.
- Questions are in the study's order. Values are sorted character by character, so "Village" is before "town", with "Not given" last. A run of digits is read as a whole number, so "Zone 2" is before "Zone 10". Ties go by their characters, so "07" is before "7". A minus sign or a decimal point is only a character.
- A cell shows its count, base and percentage, and a base under 30 is marked "small base". Choosing a cell narrows the view to it, keeping any group that you'd already chosen, and shows its quotations.
- More than 50 groups are shown in pages. A table that's wider than the page says which side has more, and on a phone each theme is a card.

## Exporting

Findings exports a report, and tables of the quotations, the counts, the comparison, and respondents by theme.

These rules are proved.

- Every passage gives a quotation, which is exactly that part of its answer. The quotations file, read back as CSV, has every passage in view beside its theme and its author, and no others. Copy writes only its quotation's own text.
- A cell of that file that looks like a formula is written exactly too. A spreadsheet might run it, so the file isn't made until you've agreed to a warning. A cell looks like one if =, +, - or @ starts it, or follows a comma, semicolon, tab, line break or " in it. Full-width signs count, and so do signs after plain spaces.
- No download's name is over 230 bytes.

These are only tested.

- The quotations file repeats no row and labels its authors rightly, and the warning covers every place where a formula can start.
- The report and the other three tables give the view's figures, and write each theme's count without commas. Those tables put an apostrophe before a formula.
- The comparison has a row for each cell, however many groups there are. The respondent table has the columns to compare by after Respondent, blank where not given.
- The report's heading and each export's name say what was chosen. An empty view exports nothing.
- A name that's too long has its longest parts cut short, and keeps its ending.

## Keeping your work

The browser keeps one study. The Study menu saves it as a project file, which the first screen can open.

These rules are proved.

- A project file's text holds the whole study exactly.
- No change can leave a tag that's repeated, off its text or for a missing theme, or a theme that dates from an answer that hasn't been reached.

A file or a stored study could have been edited, so each is checked as it's opened. It's refused if it has one of those faults, or an unread answer with a no. A project file is also refused if its order of reading has a gap or a repeat, its ids are too large to count on from, or it has a value for someone with no answer.

These are only tested.

- The page opens its own project files, including older ones. A stored study that's refused can be downloaded, to be mended by hand.
- Undo goes back 50 steps, until the page is reloaded or another tab makes a change. One step is all that one import, Done, Yes, No, removal or change to a theme did.
- If a tab has missed another tab's change, your next step there isn't taken, and the tab catches up and says so. A yes to removing or deleting something isn't taken either, if the study has changed since you were asked.
- In a theme's dialog, a split's sorting and any field that you haven't touched follow another tab's changes.
- The page says so if it can't store the study. You're asked before leaving would lose that work, or answers that you've typed in, or the sorting of a split.

## Limits

These can misread a file.

- `id, Why` is one column, and `Is 1,000 enough?` is two, unless it's in quotation marks. So look at the columns that the form lists.
- A title line is missed if a row under it has no separator, and the form then shows one column of whole lines.
- One column can look like a table under a title, and be refused. That happens if its answers end in a run that all have one separator, are more than half of them, and begin with one that has no space after it, as in "1,000".
- Quotation marks quote a cell even between tabs, so `"Never again"` loses its marks. If one answer opens a quotation and a later one ends in a mark, as `14"` does, the rows between become part of the first answer, with no warning.

These can miscount people or answers.

- Rows with no id are added even if the study has their words, after a warning. So a later export that has no ids counts everyone in it again.
- The study keeps no trace of a removed answer. So a later export that still has it brings it back, and if the highest "#" number has gone, the next person with no id may get it.
- Spaces around a header matter. If a later export has "Why? " for "Why?", that's a new question, and its answers are added again with no warning.
- Repeated headers are numbered by their order, so a later export has to keep it. An older study that took two such columns as one question keeps them so, and a later export adds the second's answers again, under "Why? (2)".
- Only the first row is a header. A survey tool's second and third header rows become respondents, and are in every base until you remove them.
- A pasted cell of two lines becomes two people, unless you tick that it's a table.
- People with no id are labeled "#2" and so on. Someone whose id is "#2" is counted apart, but looks the same in the exports.
- Answers that were passed over count on the curve, so a run of repeats can make it say "Leveling off" too soon.

These can lose work.

- Answers that you've typed in are lost unasked if you try the sample, if you add a file instead, or if another tab starts a study.
- If two tabs save within a few milliseconds, one's change can be lost with no message.
- A tab whose work couldn't be stored doesn't take up another tab's change, and can't store its own after that. Download a project file to keep it.
- Answers doesn't show the question, so one person's same words to two questions look alike there, and you could remove the wrong one.

These are the rest.

- A column to compare by can't be renamed, and only Undo removes it. A later file can only reach the values of people who have an id.
- Removing an answer doesn't alter the files that you've already downloaded, or the copy that the browser keeps of a stored study that was damaged.
- The queue recognizes word endings and common words only in English.
- The browser stores about 5 MB. With 3,000 answers and 30 themes, a study took 1.2 MB, and a decision about a tenth of a second. With 6,000 answers, 30 themes and 12 groups, narrowing or comparing took 0.2 to 0.4 seconds. Passing over 2,999 short repeats took under a tenth of a second, and 5,999 long ones with three tags each took half a second.

## Working on it

    stet prove --thorough              # proves the claims
    stet test --thorough --scripts     # runs the tests, some of them in Chromium
    stet release                       # writes the site to site/dist

The page's state is in site/src, with the tests that drive it and their shared steps in steps.tests. Its views are in site/src/views. Its rules are in site/src/rules, which has no vars or views. There, begin with change.stet, which lists every change to a study and what's claimed of it. importing/intake.stet puts an import together, and exporting/ makes the files that site/src/downloads.stet gives out.

Of Stet's own parts, the page uses the look, data_table and its pagination, undo, uploads, icons, dialog, toasts, tabs, menus, tooltips, shortcuts and combobox. It does without these.

- A split doesn't use sortable, since a passage can go to both halves and their order means nothing.
- Tags don't use MultiSelect, since all the themes have to be in sight while an answer is read.
- The layout doesn't use panes or tree_view, since the columns have to stack on a phone, and themes don't nest.
- The number of repeats passed over isn't a toast, since those would pile up as you press D, and outlast an Undo.
- Groups aren't sorted by text_order, since it ignores capitals and accents, and "Village" has to come before "town".
