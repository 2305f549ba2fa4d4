# Second Pass

A web page for coding open survey answers. You tag passages with themes that you invent as you read. When a theme is added or split, the page brings back the answers that you read before it existed, for a quick yes or no.

It has no server, and your answers stay in the browser. It's written in Stet, whose pages are experimental, and has only been tried in Chromium.

    stet run --watch    # serves it at http://127.0.0.1:8080 (needs Node 22.15 or later)
    stet release        # writes the site to site/dist

## Using it

Try the sample, which is a made-up survey about buses. Or paste your own answers, or choose a CSV file and say which column identifies the respondent, and which ones to compare by. Add one file at a time, since several that are dropped together are all refused.

- **Read.** Click a sentence or drag across words, then pick a theme (keys 1 to 9) or type a new one (T). Press D for the next answer. Tick "Skip repeats" to pass over the ones that you've seen before. A theme's ⋯ menu renames, merges, splits or deletes it.
- **Look back.** Answer Y or N for each earlier answer, likeliest first. Each yes teaches the queue more words. Once the likely ones are gone, you can skim and rule out six at a time.
- **Findings** has the counts, the quotations and the curve of new themes. Narrow it to a question or a group, or compare them side by side. It exports a report, the quotations, the counts, the comparison, and a table of respondents by theme.
- **Answers** searches everything, and opens or removes any answer.

Press ? for all the keys. Undo goes back 50 steps, until the page is reloaded or another tab makes a change. If a tab has missed such a change, your next step there isn't taken, and it catches up and says so. In a theme's dialog, a field that you haven't touched keeps what's stored. A yes to removing or deleting something isn't taken if another tab has changed the study since you were asked. The Study menu adds later answers or values, and saves a project file.

The browser keeps one study, of up to about 5 MB, and the page says so if it can't. You're asked before leaving would lose such work, or answers that you've typed in, or the sorting of a split. With 3,000 answers and 30 themes, a study took 1.2 MB, and a decision about a tenth of a second. With 6,000 answers, 30 themes and 12 groups, narrowing or comparing took 0.2 to 0.4 seconds. Passing over 2,999 short repeats took under a tenth of a second, and 5,999 long ones with three tags each took half a second.

## Its rules

The rules are in site/src/rules, which has no vars or views. The state is in site/src, and the views are in site/src/views.

In the table, a *passage* is the words that a tag is on, and a *no* rules an answer out of a theme. An answer has been *considered* for a theme once it has a tag or a no for it. A *base* is the number of people that a count is out of.

Two gaps apply to many of the rules:

- **The proofs stop short of the screen and the browser.** It's only tested that each button, key and form asks for the right change, and that the page shows the right figures and warnings. The same goes for selecting, Undo, storage and downloads. No proof says that the page never panics.
- **Of the exports, only the quotations file is proved.** The report and the other three tables are only tested.

| Rule | Proved | Only tested |
|-|-|-|
| A respondent counts once per theme, even after a merge. | A theme's count is the number of different people with a passage in it. After a merge, they're just the people who were in either theme. An imported row belongs to the id in it, capitals and all. A row with no id gets a number of its own, and the next free number is above every one in the study. | That the form starts from that free number. Percentages, and the preview of a merge. |
| A count is incomplete until every answer has been considered. | A count is complete exactly when every answer has been considered. Until then its status says "Incomplete", and its percentage has a +. An answer only gets a no when you finish reading it, say no to it or remove its tag, or when it's passed over as a repeat of one that has a no. An unread answer never has one. | The + on the count itself. |
| Exported quotations match the original, character for character. | No change alters an answer's text or author. Every passage gives a quotation, which is exactly that part of its answer. The quotations file, read back as CSV, has every passage in view beside its theme and its author, and no others. Copy writes only its quotation's own text. | That no row of the file is repeated, and how an author is labeled. |
| A new, split or reopened theme queues the earlier answers. | After you add, split or reopen a theme, its queue has every answer that's been read and has no passage in it. Each is there once, with the highest score first. | The scores, which come from shared words. |
| A change does just what you asked. | Each change leaves just the themes, tags, noes and order of reading that are described below. A split happens exactly when every passage has been sorted, and each goes just where it was put. A passage is only lost if you remove its tag or its answer, or delete its theme. | That you're asked first where you should be. That a dialog's untouched fields, and a split's sorting, follow another tab's changes. |
| An answer whose words are new for its question is never passed over. | With Skip repeats on, Done passes over just the unread answers that come next, have no tag and repeat one that's been read. Each counts as read, in its turn. It gets just the tags and noes of the answer that it repeats, or of the one read first if there are several. | That its tags land on the matching words. |
| Passing over an answer changes no other. | The answer that you finished is read just as it is with the tick off. Every other that isn't passed over stays exactly as it was. | That one Undo takes back a whole Done, Yes or No. |
| A Yes or a No goes for the repeats in its queue. | The repeats that are found are just the others in that queue that repeat the answer shown. A Yes tags that answer and those, and no other. | That the tags land on the matching words, and that a No goes for those same repeats. |
| Removing an answer changes no other. | Just that answer goes, unless it's the only one. The rest keep their words, authors, tags and noes. The order of reading closes up. On the curve, each later theme moves one place earlier, and none is left beyond the last answer. | That it's gone from the downloads and the browser's stored study. |
| You're warned of ids and words that come again. | One warning counts exactly the ids that would answer a question more than once. Another counts exactly the new answers that have the very same text as one in the study, where either has no id. | Which id the warning names. The warning that "Who answered" has changed. |
| An import loses no answer from the columns that you code. | Every line, or every cell in the chosen columns, becomes one answer just as it's written, unless it's blank. One is only left out if the study already has those words from that person for that question, and just as many times as it has them. | Reading a file into cells. See "Limits" for the files that are misread. |
| A later file starts with your last choices. | An import keeps its choice for each of its headers, and nothing else changes them. "Who answered" is offered as it last was, if the file has that header. A guess never displaces a header that said who answered, or "Each row is a different person". Any other header that's been imported is offered as coded or compared by exactly if it last was. | That a longer export then gives the same study as that file alone. The guesses for new headers, and the choices of an older study. |
| Two columns of one file are never one question. | No two columns of a table have the same name, and an answer's question is its column's name. | Which name a repeated header gets. |
| In any view or cell, a person counts once, and only for answers in it. | The answers in view are just those that meet your choices. A cell's base is the number of different people with an answer in it, and its count is those of them with a passage there. It's complete exactly when all its answers have been considered. Each group has just the answers in view that come under its label, and no answer is left out. Only the total is labeled "All". Every theme has a row, ranked by its count in view. | The order of the groups, and that none is empty. The mark "small base", and how long a choice lasts. |
| A column's groups add up to All. | They do in the bases, and in each theme's counts, in any view. | |
| Values belong to the right people, and change no answer, tag or no. | Each cell of a column to compare by goes to its row's author, without the spaces around it, and no other cell does. Someone with an answer keeps the last value that isn't blank, and nobody else gets any. Their values go when their last answer is removed, and otherwise only an import changes them. Adding values alone leaves every answer, tag and no as it was. | That "last" follows the file's order. The preview and its warning. That narrowing and comparing store nothing. |
| You're warned of formulas. | If a cell looks like a formula, the quotations file isn't made until you've agreed to a question. A cell does if =, +, - or @ starts it, or follows a comma, semicolon, tab, line break or " in it. Full-width signs count too, and so do signs after plain spaces. | What the question says, and that those are all the places where a formula can start. |
| The curve shows whether themes are still turning up. | It has one step for each theme. Each step's place, and whether the curve is rising or leveling off, are as given under "Where the brief was silent". | The sentence that sums it up. |
| Every download has a name that a device can take. | No download's name is over 230 bytes. | That the name keeps its ending, and a short one is left whole. |
| A project file keeps the study. | The file's text holds the whole study exactly. No change can leave a tag that's repeated, off its text or for a missing theme, or a theme that dates from an answer that hasn't been reached. | That the page accepts its own files when you open them. |

The proofs about Copy, formulas and the names of downloads rely on Stet's experimental model of a page. The compiler also checks that the page's code never uses the network, and that just one function stores the study. That this function spares another tab's work is only tested, and two saves within a few milliseconds can still lose one.

A project file or a stored study could have been edited, so it's checked at run time, and refused if it has any fault in the table's last row, or an unread answer that's ruled out. A project file is also refused if its order of reading has a gap or a repeat, or its ids are too large to count on from, or it has a value for someone with no answer. A stored study that's refused can be downloaded, to be mended by hand.

To check it all, run `stet prove --thorough` and `stet test --thorough --scripts`.

## Importing a table

- **The header row says what separates the cells:** a tab, a comma, a semicolon or a bar (|). There, outside quotation marks, a tab beats any other separator, and a comma or semicolon with a space after it is punctuation. A header with no separator makes a table of one column, which keeps the commas in its answers.
- **That rule has a limit.** `id, Why` is one column, and `Is 1,000 enough?` is two, unless it's in quotation marks. So look at the columns that the form lists.
- **A table is refused** if a row has more cells than the header, or if it's under a title line. One column looks like that, and is refused too, if its answers end in a run that all have one separator, are more than half of them, and begin with one that has no space after it, as in "1,000". A title is missed if a row under it has no separator, and the form then shows one column of whole lines.
- **A column is known by its header,** exactly as written, and a blank one is "Column 3" or the like. A header that comes again is "Why? (2)", then "Why? (3)", from the left, skipping any name that the file already has. It has that name everywhere, whatever the column is used for.
- **A later file's form starts with your last choice for each header:** who answered, coded, compared by, or unused. The choices are part of the study, so they survive a reload and a project file, and Undo takes them back with their import. If a file has two headers that have said who answered, the latest table's stands.
- **Only new headers are guessed,** and the guess never displaces your "Who answered", even if that was "Each row is a different person". A new header can be taken for the id if the file lacks yours.
- **You're warned if "Who answered" differs** from the last table's, whether you changed it or the file lacks that column. You can still go on.
- **A study from before choices were kept** has its questions and its columns to compare by ticked. Who answered is taken to be the column that has its people's ids beside their answers, if there is one. The other headers are guessed.
- **An answer that the study already has is left out,** as many times as the study has it.

These must always hold:

- Adding a longer export with ids, as the form offers it, gives the same answers, people and groups as importing just that file with your first choices.
- Two columns of one file are never one question.

## Choosing words and themes

- **Enter invents the theme that you've typed,** unless that's a theme's whole name, capitals aside, or you've moved to another choice. Themes that match in part are listed below it.
- **The left and right arrows select a sentence,** even just after a click on a screen's tab. They choose a screen only if you've reached the tabs by keyboard, or no answer is shown.
- **With a finger,** a tap selects a sentence, and a sideways drag selects words once it's lifted. A swipe that scrolls, a touch that stops the page from coasting, and any touch that's interrupted all leave the passage as it was, on Read and on Look back.

This must always hold, and is only tested, with Chromium's emulated touch:

- Scrolling never changes which words are tagged.

## Changing a study

- **Removing an answer** is offered on Read and on Answers, and asks first, showing the author and the words. The answer leaves every count, queue, export and saved file, with its tags, and a person with no answer left leaves the base. No other answer's words, author, tags or noes change. Undo brings it all back. A study's only answer can't be removed.
- **The order of reading closes up** if the removed answer had been read, and each theme that turned up after it moves one place earlier on the curve. No theme's place is beyond the number of answers left.
- **A split makes you sort every passage.** Each starts unsorted, and Split is disabled until none is left. One button for each half puts all the unsorted ones there.
- **Reopening a theme.** Tick "Its meaning has changed, so ask again" as you rename or merge. The theme keeps its passages and loses its noes, so it's incomplete until every answer with no passage in it has been considered anew. That's part of the same Undo step, and has no effect on the curve.
- **Deleting a theme** asks first if it has any passage, and says how many.
- **An id that comes again gets a warning,** if an answer that's about to be added has the same id and question as another, in the file or the study. It counts those ids, and names that of the first such answer in the file. You can still go on, and each id counts as one person.

## Skipping repeats

- **Skip repeats** is one tick, shared by Read and Look back. It's off at first and after a reload, and isn't an Undo step. Ticking changes nothing by itself.
- **An answer repeats another** if it's to the same question, and is the same apart from capitals and surrounding spaces. Letters are compared one for one, so "É" is "é", but "ß" isn't "ss". Accents, punctuation and the spaces between words all matter.
- **"Done, next answer"** passes over the unread answers that would be shown next, for as long as each repeats one that's been read. It stops at one that already has a tag. "Carry on reading", on an answer that's been read, passes over nothing. The page says how many it passed, until you move on.
- **An answer that's passed over** counts as read, in its turn, on the curve too. It's coded like the one that was read first of those that it repeats, as that one stands now: it gets its tags, on the matching words, and its noes. So if that one is still queued for a theme, the repeat is too. After that they're separate, and editing one on Read changes just that one.
- **Look back** says how many others in that queue repeat the answer shown, and Yes or No goes for them too. Yes tags the matching words in each. "No to all shown" takes just the answers that are shown.

These must always hold:

- An answer whose words are new for its question is never passed over.
- Passing over an answer changes no other answer.
- One Undo takes back all that one Done, Yes or No did.

## Groups, views and comparisons

- **Columns to compare by** are ticked as a table is imported, and none is at first. In that import, such a column can't also be coded or be the id.
- **A person's value** is their cell, without the spaces around it. Capitals matter. The last one that isn't blank stands, from a later row or a later file. People with none are "Not given". So is someone whose cell says that, even if they had a value before.
- **A later file gives values by id,** even if it adds no answer. An import is one Undo step. Values are only kept for people with an answer, so removing someone's last answer erases theirs. The column itself stays.
- **The preview** says how many people gain or change a value. It warns of those who are given two different values in a column, counting the stored one, and names whoever has the first such cell in the file. Going from a stored "Not given" to a value is a gain, and has no warning.
- **The view** on Findings is the answers that meet two choices: a question or all, and a group or everyone. Pasted lines come under "No question". The figures at the top, the counts, strips, quotations and exports follow it. Its base is the people with an answer in it, and a count is complete once every answer in it has been considered.
- **The report's heading and each export's name** say what was chosen. Any download's name, a project file's too, has its longest parts cut short to fit in 230 bytes, and keeps its ending. An empty view says so, and exports nothing. The curve, the other screens, a project file and every change to a theme cover the whole study.
- **A choice lasts** until a reload, or until its question or group is gone. It isn't an Undo step, and Undo doesn't bring it back.
- **Compare by** shows the view as a table, with a row for each theme, ranked by its count in view. After All comes each group that has someone in view. One that's called All has its column's name put first, as "Area: All" or "Question: All", in the file too. Questions are in the study's order. More than 50 groups are shown in pages, and all are exported. If the table is wider than the page, it shows that there's more to the side. On a phone, each theme is a card.
- **Values are sorted** character by character, so "Village" is before "town", with "Not given" last. A run of digits is read as a whole number, so "Zone 2" is before "Zone 10". A minus sign or a decimal point is just a character. Ties go by their characters, so "07" is before "7".
- **A cell** has its count, base and percentage, with a + while it's incomplete. A base under 30 is marked "small base". Choosing a cell narrows the view to it, and shows its quotations. It keeps a group that's in view and adds its own, and then the choice, the report and the files' names give both.
- **Comparison (CSV)** has a row for each cell. The respondent table has the columns to compare by after Respondent, blank where not given. Both put an apostrophe before a formula.
- **Each quotation** on Findings has its question, if the study has several.
- **Read lists every theme,** and the answer stays in sight as you scroll down them. While the split dialog is open, just the newest notice shows, below it.
- **Numbers** have commas on every screen. The exports write them as they did.

These must always hold:

- In any view or cell, a person counts once, and only for answers in it. Its count is marked incomplete until all of those have been considered.
- A column's groups add up to All, in both counts and bases.
- Narrowing, comparing and adding values change no answer, tag or no.

## Limits

These can miscount people or answers:

- Imported rows with no id are added even if the study has their words, after a warning. So a later export that has no ids counts everyone in it again.
- The study keeps no trace of a removed answer. So a later export that still has it brings it back, and if the highest "#" number has gone, the next person with no id may get it.
- Spaces around a header matter. If a later export has "Why? " for "Why?", that's a new question, and its answers are added again with no warning.
- Repeated headers are numbered by their order, so a later export has to keep it. An older study that took two such columns as one question keeps them so, and a later export adds the second's answers again, under "Why? (2)".
- Only the first row is a header. A survey tool's second and third header rows become respondents, and are in every base until you remove them.
- A pasted cell of two lines becomes two people, unless you tick that it's a table.
- People with no id are labeled "#2" and so on. Someone whose id is "#2" is counted apart, but looks the same in the exports.
- Answers that were passed over count on the curve, so a run of repeats can make it say "Leveling off" too soon.

These can lose answers or work:

- Quotation marks quote a cell even between tabs. So `"Never again"` loses its marks. If one answer opens a quotation and a later one ends in a mark, as `14"` does, the rows between become part of the first answer, with no warning.
- Answers that you've typed in are lost unasked if you try the sample, if you add a file instead, or if another tab starts a study.
- If two tabs save within a few milliseconds, one's change can be lost with no message.
- A tab whose work couldn't be stored doesn't take up another tab's change, and can't store its own after that. Download a project file to keep it.
- Answers doesn't show the question, so one person's same words to two questions look alike there, and you could remove the wrong one.

And there are these:

- A column to compare by can't be renamed or removed, except by Undo. A later file can only reach the values of people who have an id.
- Removing an answer doesn't alter the files that you've already downloaded, or the copy that the browser keeps of a stored study that was damaged.

## Where the brief was silent

- **Merging.** A yes to either theme carries over, but a no only does if it was a no to both. So a merge can make a complete count incomplete.
- **Splitting.** Both halves count as new themes, so a no to the old theme is asked again.
- **Revisiting.** Opening an answer again doesn't rule it out of newer themes. Removing a theme's last tag from an answer that's been read counts as a no.
- **Respondents.** Rows with the same id are one person, and capitals matter, though spaces around an id don't. A row or line with no id is a person of its own. Until you've chosen, the id's column is guessed from its whole header, with an id preferred to an email address, and that to a name. Percentages are of everyone who wrote something, read or not.
- **Likeliest first.** A word counts for more the more the theme's name, note and passages use it, and the fewer answers do. Endings and common words are only recognized in English.
- **The curve** shows when each of today's themes was invented. A merged theme takes the earlier date, and the second half of a split is new. It's leveling off if none turned up in the last fifth of the answers read, or the last ten if that's more, and otherwise rising. It's neither until there's a theme and ten answers have been reached.
- **Formulas.** A quotation that looks like a formula is exported exactly too. A spreadsheet might run it, so the page warns you first.

## Stet's parts

It uses the look, data_table and its pagination, undo, uploads, icons, dialog, toasts, tabs, menus, tooltips, shortcuts and combobox. These were left out:

- **sortable,** for sorting passages in a split, since a passage can go to both halves and their order means nothing.
- **MultiSelect,** for tags, since all the themes have to be in view while an answer is read.
- **panes** and **tree_view,** since the columns have to stack on a phone, and themes don't nest.
- **toasts,** for how many were passed over, since they'd pile up as you press D, and outlast an Undo.
- **text_order,** for the groups, since it ignores capitals and accents, and "Village" has to come before "town".
