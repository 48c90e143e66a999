# Campaign Letters and Single Voices

This page is for an officer who has to report on a public consultation in which many comments began
as the same form letter. It finds those campaigns, shows how opinion changes with what counts as one
voice, and quotes what each sender added. It runs in the browser with no server, so your file isn't
sent anywhere or kept after a reload.

## Try it

Run `stet run --watch`, and go to http://127.0.0.1:8080. The page opens on 3,060 made-up responses,
where 59% of submissions oppose a street redesign and 55% of distinct texts support it.

Save this as a CSV file, and press "Open a CSV" or drop it on the page:

```csv
Name,Date,Stance,Comment
Ann Lee,2026-03-02,oppose,Save our parking. The shops depend on it.
Ann Lee,2026-03-03,oppose,Save our parking. The shops depend on it.
Bo Chan,2026-03-03,oppose,Save our parking. The shops depend on it.
Cy Diaz,2026-03-04,oppose,Save our parking. The shops depend on it. My van needs a space.
Di Eze,2026-03-04,support,Build the bike lanes.
Ed Fox,2026-03-05,support,My children could walk to school.
Flo Gray,2026-03-05,support,We need more trees.
```

The switch at the top then has these figures, since Ann wrote twice and three letters are the same:

| One voice | Support | Oppose |
|-|-|-|
| 7 submissions | 43% support | 57% oppose |
| 6 people | 50% support | 50% oppose |
| 5 distinct texts | 60% support | 40% oppose |

Press "Campaign 1". The page says "Of 4 submissions, 1 added or changed something." The common
wording is "Save our parking. The shops depend on it.", and the one quotation is Cy's "My van needs
a space." The other three letters are single voices.

## Reading your own consultation

1. Open your file. It needs columns headed Comment and Stance (support, oppose, mixed or blank), and
   can have Name, Email, Neighborhood and Date (as 2026-03-09). Read any warnings at the top.
2. Choose what counts as one voice. Press a disc, a bar or a day, or drag the date slider, to filter
   the other charts.
3. Select a campaign to read its common wording beside its senders' own words. A sender's name opens
   the whole letter, where you can [move](#moves) a single voice to a campaign.
4. Tag sentences with [themes](#themes), by the button after each or by finding a phrase. Save the
   themes to a file before you leave, and load it next time.
5. Search or download the submissions in the table at the bottom.

Before you report a figure, read the limits under [files](#files), [people](#people-and-texts),
[campaigns](#campaigns) and [quotations](#common-wording-and-quotations).

## What is proved, and what is only tested

It's proved, for every file, that no submission is lost or changed, that stances are never merged,
that quotations are exact, and that the charts' figures agree. Each topic below begins with just
what is proved about it. Every other rule is only tested.

The proofs take four judgments on trust: who a sender is, which spellings are one name, where a
sentence ends, and when two sentences or texts are the same. Those are only tested, and a mistake
there could miscount people or hide an addition. So is all that the page draws, and how it hands
your files and choices to the rules. The proofs don't rule out a panic or running out of memory, and
they rely on the claims of Stet's own libraries, such as its definition of CSV.

The page's tests read its figures, dots, bars and quotations back, and compare them with letters
that were counted by hand. The example's seven form letters have to be recovered word for word.
Other tests generate campaigns, answers, times, signatures, senders, themes and moves, and compare
the results with what was planted or with a plain model. Layout is tested in Chromium alone, at
widths from a phone's to 1,440 pixels.

## The rules

### Files

These are proved:

- Each row becomes one submission, in order, with its comment, name, email and neighborhood
  unchanged, apart from the marks in [this page's own download](#the-table-and-the-download). Only
  blank rows are passed over, and the cells that a short row lacks are read as blank.
- A row with more cells than the headings gets the file refused, unless the extra cells are blank
  and every response has as many. Otherwise, valid CSV in UTF-8 is never refused if it has Comment
  and Stance columns, at least one response and no unknown stance.
- Whatever is written in a response is in one of the six columns that are read, or in one that's
  listed as unread.
- A file's submissions are sent to be grouped all together or not at all, and never if several files
  were handed over at once.

Finding the separator, the columns and which word is which stance is only tested, and so are these:

- A refusal names the row or line at fault. An unknown stance is refused, and not guessed. Files
  open one at a time, so a drop of several is refused.
- A heading's capitals and punctuation are ignored, so "Comment:" and "Name*" are read, but one with
  "#" never is. Of two that differ only in punctuation, the plainer is read, wherever it stands.
- Other columns aren't read, and nor is a second column of comments. A warning names each one that
  has something in it.

These are the limits:

- A short row gets no warning. If a comment has a line break and no quotes, its second line becomes
  another submission. A file that's cut off opens with its last letter shortened.
- Nor is there a warning for rows that are swallowed between two stray quotation marks. They become
  part of one comment, and aren't counted.
- A comma outside quotes isn't noticed if it leaves its row no longer than the headings, or than
  every other response. The rest of the comment can land in the Email column with no warning.
- A dropped file's refusal or warnings are out of view if the page is scrolled down, so the old
  file's charts can pass for the new one's.
- A file of 30,000 letters (15 MB) opens in about ten seconds, but different letters that share many
  phrases open slowly. Letters made from 400 stock phrases took 13 seconds for 10,000, and 77 for
  30,000.

### People and texts

These are proved:

- Each sender counts as one person, and each distinct text counts once. If they have dates, a person
  is charted at their latest submission, and a text at its first.
- Senders with different names in the Name column are never one person, unless one of the names is a
  stand-in.

Who is who, and comparing dates and times, are only tested:

- A person is an email address and a name together, whatever the neighborhood. An address's letters
  that have no name are together one person. Without an address, a person is a name in a
  neighborhood, and each anonymous submission is a person of its own.
- A stand-in such as "Anonymous", "[Redacted]", "Name withheld" or a noreply address counts as no
  name or no address.
- An email address is the first one in angle brackets, as in `Ann Lee <ann@x.org>`, or else the
  whole cell. Its capitals make no difference.
- Names and neighborhoods are compared ignoring capitals and spacing. Capitals are paired as in
  English, so the Turkish "IŞIK" isn't "Işık".
- A couple who share an address are two people. A warning stays with the file, says how many
  addresses are shared, and names the one with most people, or on a tie the first in the file.
- A distinct text is a stance and a run of words, ignoring capitals, spacing, punctuation and the
  signature. So a form letter with an addition is a text of its own.

These are the limits:

- Letters from "A resident" or "Prefer not to say" in one neighborhood, with no email, are one
  person. So are nameless letters from a campaign's website, with no warning. "First name" and "Last
  name" columns aren't read, so a couple at one address are then one person too.
- If a person's letters have one date and no time, the lower row is the latest. An export that lists
  the newest first then counts a stance that was withdrawn.
- One sender can be several people, and even a campaign. "Ann Lee" and "A. Lee" are two, as are
  "O'Brien" and "O’Brien", and so is someone who gives their email only once. With no email, each
  letter from "Ann Lee (address withheld)" is another person.
- Punctuation alone makes no new text, even in a number, so "Score: -5" and "Score: 5" are one.

### Campaigns

These are proved:

- No submission is discarded or changed. Each is in exactly one campaign, or stands alone.
- Everyone in a campaign stated the same stance, however alike other letters are. "Mixed" and "Not
  stated" are kept apart just as support and opposition are.
- A campaign has at least three people. Letters that are one distinct text are all in one campaign,
  or all stand alone.

It isn't proved that a campaign's letters are alike. Finding them is only tested:

- A letter joins a campaign if it keeps half of the form letter's three-word phrases, and those are
  either 20 or more, or half of its own. Where no two copies are the same, the form letter is the
  phrases that most of its senders used.
- A letter that pastes two form letters together leaves both campaigns standing. It joins the one
  that it shares most phrases with, and the rest of it is quoted.

These are the limits:

- A shared email footer can make a campaign of unrelated letters, or merge two campaigns. Short
  comments such as "I oppose this." and "I oppose this plan." can make one too.
- A form letter that contains a more popular one joins that campaign, and the rest of it is quoted
  as each sender's own words.
- Two forms can be taken for one if three people pasted them together in the same words, or if as
  many pasted them as sent one of them alone. A pasted letter can stand alone if both forms have
  fewer than 20 phrases.
- A campaign of three or four people, who all edited it heavily, can be lost when any further letter
  has its phrases.

### Common wording and quotations

These are proved:

- The common wording is just the sentences that more than half of the campaign's senders used.
- A letter is cut into passages without losing or changing a character, and every quotation is one
  of those passages. Highlighting changes none of its characters either.
- A passage is left unquoted only if it's blank, is the signature, or is the same sentence as one in
  the common wording. A sentence of the common wording is quoted only as a
  [swapped answer](#swapped-answers).
- Each letter with something to quote is listed once, if it passes the filters, and "Untagged" if
  that's on. One sender's letters are listed together only if they have the same stance and text,
  apart from a signature and spacing at the end. "Sent N times" counts them.

The order and spelling of the common wording, the order of the list, which words are highlighted and
whether a sentence is called added or changed are only tested. So is this:

- Two sentences are the same if they differ only in capitals, spacing, a bullet, a ">" in the
  margin, the style of quotation marks and dashes, or stops at the end other than "?". So "No, more
  cars" is quoted as a change to "No more cars", though it's the same distinct text.

These are the limits:

- A ">" that starts a sentence in mid-line is taken for a margin, so ">50% will close." isn't quoted
  as a change to "50% will close."
- The common wording can be in an order that nobody wrote, and it has a repeated sentence only once.
  So "Compared with the form" can mark an untouched copy.
- No sentence ends at "St.", "Rd.", "Ave.", "…", "।" or "؟", or after a line of 50 bytes or more
  with no stop. That keeps "St. Mary's" and wrapped lines whole, but an addition there is quoted
  together with the form's sentence.
- An unchanged copy is quoted as its sender's own words if its lines are wrapped shorter than 50
  bytes, or its stops have no space after them.

### Swapped answers

It's proved that straight after a sentence that has usual answers, any other of the common wording's
answers is quoted as a change to one of them. Which sentences those are is only tested:

- An answer is a sentence of at most three words, counted as in a distinct text. It's usual where
  more than half of the campaign's senders put it straight after the same sentence.
- If a form asks one question twice, the sentence before it tells which answer is usual. If a sender
  rewrote that sentence, either answer may pass.
- A swap counts as a change everywhere, including the download and "Untagged". A letter that changed
  a repeated answer anywhere is counted under "changed it", and not under "kept it".
- Other sentences that were merely moved aren't quoted, and nor is anything in an untouched copy.

These are the limits:

- A swap isn't quoted if either answer has four words or more, if no answer there has a majority, or
  if the sender reworded the question or put a sentence before the answer. What they reworded or put
  in is quoted as usual.
- Any short sentence counts as an answer. If a form ends "Act now. Thank you.", a sender who drops
  "Act now." has "Thank you." quoted as a change to it. A question as short as "More trees?" can be
  quoted in the same way, when the answer before it was swapped.

### Signatures

It's proved that a signature hides only the sender's name and what looks like an address, at the end
of a letter, and is never the whole letter. The details, and that one is always found, are only
tested:

- A signature is the name and then up to three address lines, not counting blank ones. If anything
  else follows the name, none of it is a signature.
- The name is the sender's whole name, at the start of a line or after a comma, a dash, ".", "!" or
  "?". Or it's the name's first word, alone on a line. Capitals, spacing and a final full stop or
  comma make no difference, so "J.R. Ray" is "J. R. Ray", even over two lines.
- An address line has at most six words, and doesn't end in ".", "!" or "?". It starts with a digit,
  ends in five digits, or is the sender's neighborhood. Words here are what spaces separate, so
  "Mary-Jo" and "12-14" are one each.
- A signature plays no part in grouping or the common wording. The table, the download's Comment
  column and the whole letter still show it, and so does a single voice's quotation, which is their
  whole letter.

These are the limits:

- A closing such as "Sincerely," or a dash before the name counts as the sender's words, unless it's
  common wording. So does a nickname, initials or a title that the Name column doesn't have, and any
  sign-off if that column is blank.
- So does the whole sign-off, if the address is on the name's line, or if it has a line such as
  "4 Elm St.", "Flat 2", "Springfield, IL 62704-1234" or an email address.
- A short remark under the name can pass for an address and go unquoted, as "3 children were hurt"
  does without a full stop.

### Charts

It's proved that each bar is the number of voices that you'd get by choosing just that bar. Except
in the Themes chart, the bars add up to the voices that pass the other charts' filters. That every
submission has a bar for its neighborhood is checked on every call. These are only tested:

- A submission is in the right neighborhood's bar, which has the first spelling. The table and the
  download have each sender's own.
- The quotations and the table follow the filters, but the switch never removes anything from them.
- Opening another file clears the filters.

### Dates

It's proved that each submission has one place in the date chart: the column that has its day,
"Other dates" if no column has, or "No date". Reading dates and choosing the columns are only
tested:

- A date or a time that can't be read is left out, with a warning, and its row is kept.
- A time can follow the date, as 14:05, 2:05 PM or 2:05 p.m., and AM and PM may have a final stop.
  An offset can follow that, as Z or +01:00, or after UTC or GMT as +02:00, +0200 or +2. It decides
  which letter came later, but a letter is charted on the day that's written.
- A zone's name after a time is ignored. That's two to five capitals other than AM and PM, or a
  place such as Europe/London. With any other word there, the time can't be read.
- A submission is far off if its day is more than 180 days from the middle one of all that are
  dated, or from the earlier of two. If at most a tenth are far off, they go under "Other dates".
  Otherwise the columns cover every date, so a mistyped year still stretches a chart of fewer than
  ten dates.
- "Other dates" counts and filters as "No date" does, and shows only if the file has any. The
  filters and the switch never change which are far off. Those dates stay as written everywhere
  else, and still decide a person's latest letter and a text's first.
- The slider's thumbs tell a screen reader the first and the last day that's chosen.

### Themes

These are proved:

- A tag belongs to a sentence, whatever its letter's campaign or stance. A theme's bar counts a
  voice once if it passes the other filters and any of its letters has a sentence with that tag, and
  otherwise never. A signature gives no theme, and "No theme" is the voices with none.
- Tagging or untagging changes no letter, quotation, campaign or other tag. Until a theme is chosen,
  it makes no difference to which voices the other charts count.
- A theme's name can't be blank, be another theme's or "No theme", or have a semicolon. Any other is
  accepted. Renaming keeps a theme's place and tags. A theme is deleted only after a yes, and that
  leaves the others alone.
- "Untagged" leaves just the letters that have a quoted sentence with no theme.
- "Save themes" writes a row for every tag, one with a blank sentence for each theme that has none,
  and no other. Loading adds just the themes and tags in the rows that it reads, and removes
  nothing.

These are only tested:

- A name is kept as typed, without the spaces at its ends, and is compared ignoring capitals and
  spacing. Deleting a theme takes its tags and its filter with it.
- The chart has the themes in the order made, and then "No theme". Its bars overlap, and choosing
  several means any of them. A percentage is of the voices that pass the other filters.
- A person or a text has the themes of all its submissions, whatever the filters. The table, the
  quotations, the download and the gray bars go by each submission's own. So under a theme's filter,
  a bar can have more people than submissions.
- Themes are shown after their sentence in another type, and copying a quotation leaves them out.
  The tag button stays on the line of the last word, and a signature has none. A theme that's made
  from that button is put on its sentence.
- With Added or Changed, "Untagged" looks only at sentences of that kind. It stays on from one
  campaign to the next. If a tag takes a letter off the list, the focus goes on to the next.
- Finding lists each different sentence in the file that has a phrase's whole words in a row,
  whatever the filters. Words are those of a distinct text, so "dont" finds "don't", but "child"
  doesn't find "child's". The one in most submissions comes first, and each is spelled as it first
  appears. "Tag all" tags just those that are listed then.
- Saving, and then loading on a fresh page, gives back the same themes and tags. The file has the
  same marks against formulas as the download, and the same rule for headings as any other file.
- In a file that's loaded, a name that's already there means that theme, which keeps its spelling.
  Other columns are ignored, and a cell with two sentences matches no letter. The file is refused
  whole for a missing column, or for a row that isn't valid CSV, has something past the last
  heading, or has a name that no theme may have.
- Themes and tags stay when another file is opened. Tagged sentences that aren't in it are kept,
  saved and counted on the page.
- Leaving asks first if the themes or tags differ from those last saved. A load that leaves just
  what's in its file counts as a save. A phone's browser may not ask, and the page can't tell if a
  save's download was canceled.

With 30,600 letters and 30 themes, a tag took under 0.4 seconds to show in the chart.

### Moves

These are proved:

- A single voice can be moved to just the campaigns with its stance, or to none if its comment is
  blank. A letter that the page grouped can't be moved or put back.
- A move takes all the letters of that distinct text and no other, and "Put back" makes just those
  single voices again. The campaign's common wording is worked out again, and its letters are quoted
  against that. All the proved rules above still hold.
- Moves change nobody's words or themes, and no campaign's number. Unless a campaign or the single
  voices are selected, they change no count in the switch or in the other charts.
- Putting back every moved letter, in any order, gives the same campaigns, quotations and figures
  that the file opened with, and so the same download.

These are only tested:

- "Move to a campaign" is offered only if there's one to move to, and the whole letter says how many
  others will go with it.
- The filters, themes and way of counting stay. If the quotations were narrowed to one sentence's
  changes, they stay with that sentence, or go back to "All" if it's no longer common.
- Campaigns keep their order, so Campaign 1 may no longer be the largest. "Read the largest
  campaign" goes by their sizes now. The folded chart has the first seven, and any that has outgrown
  one of those.
- "By hand" follows the campaign's name in the table and the whole letter, but not in the download.
  Sorting by "Belongs to" puts a campaign's moved letters together. A selected campaign says how
  many were moved in, and how many of those the filters leave out.
- Moves aren't saved, and leaving doesn't ask about them. They last until you open a file, go back
  to the example or reload. A file that's refused leaves them as they are.

With 30,000 letters, the page waits 0.2 to 2 seconds for a move, or up to 4.5 if that changes the
common wording of them all.

### The table and the download

It's proved that a download has one row for each submission that's asked for, with its number, name,
email, neighborhood, stance and comment, unchanged apart from marks against formulas. The other
columns are only tested, and so are these:

- If the whole search is "Not stated", "No date", "by hand" or a campaign such as "Campaign 2", it
  finds just the rows that show that label, whatever the capitals or extra spaces. Any other search
  looks for each word by itself. The filters apply to both.
- The download's last column, Themes, has them in the chart's order, joined by "; ".
- A cell that a spreadsheet would run as a formula gets a `'` before it. So does a sign such as `-`
  or `=` after a comma or a line break inside a cell, so Excel shows a `'` before each "-" of a
  bulleted list.
- A download opens here again as the same submissions, without those marks. It's known by its column
  "Counts as a text".

## The code

The page is written in Stet, whose pages are experimental. `stet prove` checks the proofs, and
`stet test` runs the tests. Most page tests need Chromium. Everything is in site/src/:

- rules/ has the rules as plain functions, with their lemmas in rules/proofs/. A file goes through
  response_file.stet and then study.stet, which uses matching.stet to find the campaigns,
  form_letter.stet for their wording and passages.stet for the quotations. counting.stet,
  tagging.stet and moves.stet then work on that study.
- dashboard.stet, source.stet and codebook.stet (the themes) hold the state, and views/ draws it.
- sample/ makes up the example, and testing/ has the letters and page steps that tests share.

The page uses Stet's look, data table, diff view, dialog, menus, tabs, tooltips, range slider,
uploads and icons. The slider can't give a thumb's value in words, so views/date_chart.stet sets
that on its two inputs. These parts might have fitted, and were left:

- The list of quotations doesn't use extra/diff_view, which mixes the removed words in with the
  sender's. A quotation has to be only what they wrote. The whole letter's dialog does use it.
- widgets/toasts can't take a warning back, and a file's warnings have to go when it does.
- extra/panes fills a parent of fixed size, and this page scrolls and restacks on a phone.
- widgets/combobox's MultiSelect is too large to follow every sentence of a letter, and it splits a
  new name at a comma, which a theme's name may have. Campaigns are chosen from a menu, since there
  are usually only a few with the letter's stance.
- The sentences that are found aren't in extra/data_table. They're a list to read and tag, like the
  quotations, with one order and a search of their own.
