# Second Pass

A web page for coding open survey answers. You tag passages with themes that you invent as you read. When a theme is added or split, the page brings back the answers that you read before it existed, for a quick yes or no.

It has no server, and your answers stay in the browser. It's written in Stet, whose pages are experimental, and has only been tried in Chromium.

    stet run --watch    # serves it at http://127.0.0.1:8080 (needs Node 22.15 or later)
    stet release        # writes the site to site/dist

## Using it

Try the sample, which is a made-up survey about buses. Or paste your own answers, or choose a CSV file and say which column identifies the respondent.

- **Read.** Click a sentence or drag across words, then pick a theme (keys 1 to 9) or type a new one (T). Press D for the next answer. A theme's ⋯ menu renames, merges, splits or deletes it.
- **Look back.** Answer Y or N for each earlier answer, likeliest first. Each yes teaches the queue more words. Once the likely ones are gone, you can skim and rule out six at a time.
- **Findings** has the counts, the quotations and the curve of new themes. It exports a report, the quotations, the counts, and a table of respondents by theme.
- **Answers** searches everything, and opens any answer.

Press ? for all the keys. Undo goes back 50 steps, until the page is reloaded or another tab makes a change. The Study menu adds later answers, and saves a project file.

The browser keeps one study, of up to about 5 MB, and the page says so if it can't. With 3,000 answers and 30 themes, a study took 1.2 MB, and a decision about a tenth of a second.

## Its rules

The rules are in site/src/rules, which has no vars or views. The state is in site/src, and the views are in site/src/views.

| Rule | Proved | Only tested |
|-|-|-|
| A respondent counts once per theme, even after a merge. | A count is the number of different people with a passage in the theme. After a merge, they're just the people who were in either theme. | Telling who's who in an imported file. |
| A count is incomplete until every answer has been considered. | A count is complete exactly when every answer is tagged with the theme or ruled out of it. An answer is only ruled out when you finish reading it, say no to it, or remove its tag. | The + and the word "Incomplete" on the page and in exports. |
| Exported quotations match the original, character for character. | No change to a study alters an answer's text or author. Every tagged passage gives a quotation, which is exactly that part of its answer. | That importing, saving, copying and writing the files leave the text alone. |
| A new or split theme queues the earlier answers. | A new theme starts with no answer considered, and each half of a split with only the answers that have a passage in it. The queue has every answer that's been read and not considered, once, in order of score. | The scores, which come from shared words, and which half each passage goes to. |

It's also proved that an answer loses no passage when its themes are merged or split. Everything else is only tested, including the curve, selecting, Undo and all that the page draws. To check it all, run `stet prove --thorough` and `stet test --thorough --scripts`.

## Where the brief was silent

- **Merging.** A yes to either theme carries over, but a no only does if it was a no to both. So a merge can make a complete count incomplete.
- **Splitting.** Both halves count as new themes, so a no to the old theme is asked again.
- **Revisiting.** Opening an answer again doesn't rule it out of newer themes. Removing a theme's last tag from an answer that's been read counts as a no.
- **Respondents.** Rows with the same id are one person, and capitals matter. A row or line with no id is a person of its own. Percentages are of everyone who wrote something, read or not.
- **Likeliest first.** A word counts for more the more the theme's name, note and passages use it, and the fewer answers do. Endings and common words are only recognized in English.
- **The curve** shows when each of today's themes was invented. A merged theme takes the earlier date, and the second half of a split is new. It's leveling off if none turned up in the last fifth of the answers read, or the last ten if that's more.
- **Formulas.** A quotation that starts with =, +, - or @ is exported exactly too. A spreadsheet might run it, so the page warns you first.

## Stet's parts

It uses the look, data_table, undo, uploads, icons, dialog, toasts, tabs, menus, tooltips, shortcuts and combobox. These were left out:

- **sortable,** for sorting passages in a split, since a passage can go to both halves and their order means nothing.
- **MultiSelect,** for tags, since all the themes have to be in view while an answer is read.
- **panes** and **tree_view,** since the columns have to stack on a phone, and themes don't nest.
