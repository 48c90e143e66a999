# Campaign Letters and Single Voices

A dashboard for a public consultation in which many comments began as the same form letter. It finds
the campaigns, recovers their common wording, and redraws opinion by submissions, by people or by
distinct texts. It opens on 3,060 made-up responses to a street redesign, where 59% of submissions
oppose the plan and 55% of distinct texts support it.

It's a web page with no server, written in Stet. Stet's pages are experimental.

    stet run --watch    # serves it at http://127.0.0.1:8080
    stet test           # most page tests need Chromium
    stet prove

## Using it

- **Choose what counts as one voice** at the top, and every chart is redrawn.
- **Press a disc, a bar or a day,** or drag the date slider, to filter the other charts. The
  slider's thumbs tell a screen reader the first and the last day that's chosen.
- **Select a campaign** to read its common wording beside the sentences that its senders added or
  changed. A sender's name opens the whole letter.
- **[Move a single voice](#moving-a-letter-by-hand) to a campaign** from its whole letter, if you
  can see that it came from one. "Put back" undoes that.
- **Tag a sentence with [themes](#themes)** by the button after it, or find a phrase and tag all its
  sentences at once. The Themes chart counts who raised each, and "Untagged" shows what's left.
  Save the themes to a file before you leave, and load it next time.
- **Search or download** the submissions in the table at the bottom. If the whole search is "Not
  stated", "No date", "by hand" or a campaign, such as "Campaign 2", it finds just the rows that
  show that label, whatever the capitals or extra spaces. Any other search looks for each word by
  itself. The filters apply to both.
- **Open or drop your own CSV.** It needs columns headed Comment and Stance (support, oppose, mixed
  or blank), and can have Name, Email, Neighborhood and Date (as 2026-03-09). It stays in the
  browser, and isn't kept after a reload. Files open one at a time, so a drop of several is refused.

## The rules that it keeps

These are proved for any file or list of submissions, in site/src/rules/. Each says where its proof
stops, and they all share these limits:

- **Four judgments are only tested:** who a sender is, which spellings are the same name, where a
  sentence ends, and when two sentences or texts are the same. The proofs take their answers on
  trust, so a mistake there could miscount people or hide an addition.
- **All that the page draws is only tested,** and so is handing the rules your files and choices.
- The proofs don't rule out a panic, or running out of memory. They rely on the claims of Stet's own
  libraries, such as its definition of CSV.

[REVIEWS.md](REVIEWS.md) has the faults that have been found in the parts that are only tested,
including those that have since been fixed.

### Opening and downloading

- **Each row of a file becomes one submission,** in order, with its comment, name, email and
  neighborhood unchanged. Only blank rows are passed over, and the cells that a short row lacks are
  read as blank. This page's own download loses the `'` marks that keep a spreadsheet from running
  formulas. Finding the separator and the right columns, which word is which stance, and reading
  dates and times are only tested.
- **A row with more cells than the headings gets the file refused,** unless the extra cells are
  blank and every response has as many. Otherwise, valid CSV in UTF-8 is never refused if it has
  Comment and Stance columns, at least one response and no unknown stance.
- **No column is passed over unnoticed.** Whatever is written in a response is in one of the six
  columns that are read, or in one that's listed as unread.
- **A download has one row for each submission that's asked for,** with its number, name, email,
  neighborhood, stance and comment, unchanged apart from those `'` marks. The other columns, and
  that the file opens here again as the same submissions, are only tested.

### Campaigns and quotations

- **No submission is discarded or changed.** Each is in exactly one campaign, or stands alone.
- **Stances are never merged.** Everyone in a campaign stated the same stance, however alike other
  letters are.
- **A campaign has at least three people, and one wording has one home.** That is, letters with the
  same stance and words are all in one campaign, or all stand alone. It isn't proved that a
  campaign's letters are alike: finding campaigns, keeping two form letters apart and choosing which
  letters join are only tested.
- **The common wording is just the sentences that more than half of the campaign's senders used.**
  Their order, and which spelling is shown, are only tested.
- **Personal additions are exact.** A letter is cut into passages without losing or changing a
  character, and every quotation is one of those passages. Highlighting changes none of its
  characters either. Which words are highlighted, and whether a sentence is called added or changed,
  are only tested.
- **No addition is hidden.** A passage is left unquoted only if it's blank, is the
  [signature](#signatures), or is the same sentence as one in the common wording.
- **A [swapped answer](#swapped-answers) is quoted.** Straight after a sentence that has usual
  answers, any other of the common wording's answers is a change to one of them. No sentence of the
  common wording is quoted anywhere else. Which sentences are answers, which answers are usual, and
  telling apart the times that a form asks one question, are only tested.
- **Each letter with something to quote is listed once,** if it passes the filters, and "Untagged"
  if that's on. One sender's letters are listed together only if they have the same stance and text,
  apart from a signature and spacing at the end. "Sent N times" counts them. The list's order, and
  what its Added and Changed buttons leave, are only tested.
- **A signature hides only the sender's name and what looks like an address,** at the end of a
  letter, and is never the whole letter. A short remark can look like one. What an address line is,
  how many there may be, and that a signature is always found, are only tested.

### Counting

- **Each sender counts as one person, and each wording as one text.** If they have dates, a person
  is charted at their latest submission and a text at its first. Comparing dates and times, and
  breaking ties, are only tested.
- **Senders with different names in the Name column are never counted as one person,** unless one of
  the names is a stand-in, such as "Anonymous". Which names are stand-ins, and the warning about
  shared addresses, are only tested.
- **The charts agree.** Each bar is the number of voices that you'd get by choosing just that bar,
  and except in the Themes chart, the bars add up to the voices that pass the other charts' filters.
  Putting a submission in the right neighborhood is only tested, and that it has a bar there is
  checked on every call.
- **Each submission has one place in the date chart:** the column that has its day, "Other dates" if
  no column has, or "No date". Which days the columns cover, and so which dates are far off, and the
  columns' labels, are only tested.

### Tagging

- **A theme's bar counts a voice once if it passes the other filters and any of its letters has a
  sentence with that tag, and otherwise never.** A signature gives no theme, and "No theme" is the
  voices with none. The percentages, and which dots a theme's filter leaves, are only tested.
- **Tagging changes no letter, quotation or campaign,** and until a theme is chosen, it makes no
  difference to which voices the other charts count. Tagging or untagging a sentence changes no
  other tag.
- **No two themes have the same name,** and none is blank, is "No theme" or has a semicolon. Any
  other name is accepted. Renaming keeps a theme's place and tags, and deleting leaves the others
  alone. That a deleted theme's filter goes is only tested.
- **"Untagged" leaves just the letters that have a quoted sentence with no theme.**
- **"Save themes" writes every theme and every tag, and no other. Loading adds just the themes and
  tags in the rows that it reads, and removes nothing.** Finding a file's rows and columns, the
  order of the themes, and which files are refused are only tested. So it's only tested that saving,
  and then loading on a fresh page, gives back the same themes and tags.

Finding sentences and counting their submissions, the number of tagged sentences that aren't in the
file, and when leaving asks first, are only tested.

### Moves

- **A move takes a single voice, and any other letters with the same stance and words,** to the
  chosen campaign. No other letter moves, and "Put back" takes just those back. The rules above
  still hold after any moves. The counts of moved letters and of those that go with one, and which
  campaign is the largest, are only tested.
- **A single voice can be moved to just the campaigns with its stance,** or to none if its comment
  is blank. A letter that's in a campaign can't be moved.
- **Moves change nobody's words or themes, and no campaign's number.** Unless a campaign or the
  single voices are selected, they change no count in the switch or in the other charts.
- **Putting back every moved letter, in any order,** gives the same campaigns, quotations and
  figures that the file opened with, and so the same download. That opening a file ends the moves,
  and that the filters stay, are only tested.

### The page, and the tests

Two things are proved of the page itself. A theme is deleted only after a yes. And a file's
submissions are sent to be grouped either all together or not at all, and never if several files
were handed over at once. That a drop hands over all its files, and that the grouped letters come
back to be shown, are only tested.

Page tests read the figures, dots, bars and quotations back, and compare them with ten letters that
were counted by hand. Other tests check that:

- The seven form letters planted in the example are recovered word for word.
- Generated campaigns stay as they were planted when one or two senders paste their forms together.
- Just the swapped answers are quoted, in generated forms that repeat their questions and answers.
- A generated time is read as written or warned of, with each kind of PM, offset and last word.
- Comparing generated texts loses no word, in several scripts. Any visible character that's put
  between a sentence's first and last characters gets it quoted.
- Signing a letter changes no campaign, count or quoted addition, with generated signatures and in
  the whole example.
- Capitals or spacing in a name or a neighborhood, or angle brackets around an address, change no
  count, with generated senders.
- Generated themes and sentences, full of quotes, separators and formulas, are saved and loaded
  unchanged.
- Generated moves agree with a plain model.
- A tag button stays beside its word, in Chromium alone, at widths from 390 to 1,440 pixels.

## Signatures

Where a signature starts is a guess, so the page goes by one rule:

- **A signature** is the sender's name, then up to three address lines, then the end of the letter.
  Blank lines don't count. Some of the letter must come before it.
- **The name** is the sender's whole name, at the start of a line or after a comma, a dash, ".", "!"
  or "?". Or it's the name's first word, alone on a line. Capitals, spacing and a final full stop or
  comma make no difference.
- **An address line** has at most six words and doesn't end in ".", "!" or "?". It starts with a
  digit, or ends in five digits, or is the sender's neighborhood, ignoring capitals and spacing.
- **If anything else follows the name,** none of it is a signature.

Words here are what spaces separate, so "Mary-Jo" and "12-14" are one each. Spacing is ignored
altogether, so "J.R. Ray" is "J. R. Ray", even if it's wrapped over two lines.

A signature plays no part in grouping, common wording or distinct texts, or in how many times
someone sent a letter, and isn't quoted as an addition. The table, the download's Comment column and
the whole letter still show it, as does the quotation of a single voice, which is their whole
letter.

The rule has its limits:

- **These count as the sender's words:** a closing such as "Sincerely," or a dash before the name
  (unless it's common wording); a nickname, initials or a title that the Name column doesn't have;
  and any sign-off if that column is blank.
- **So does the whole sign-off** if the address is on the name's line, or if it has a line such as
  "4 Elm St.", "Flat 2", "Springfield, IL 62704-1234" or an email address.
- **A short remark under the name can pass for an address,** as "3 children were hurt" does without
  a full stop. It then isn't quoted as an addition.

## Swapped answers

- **An answer** is a sentence of at most three words. Words are those of a distinct text.
- **Where more than half of a campaign's senders put the same answer straight after a sentence,**
  another of the common wording's answers in that place is quoted, as a change to the usual one. It
  counts as a change everywhere, including the download and "Untagged".
- **Other sentences that were merely moved aren't quoted,** and nor is anything in an untouched
  copy. If a form asks one question twice, the sentence before it tells which answer is usual. If a
  sender rewrote that sentence, either answer may pass.
- **The common wording lists a repeated answer once.** A letter that changed it anywhere is counted
  under "changed it", and not under "kept it".

The rule has its limits:

- **A swap isn't quoted** if either answer has four words or more, if the sender reworded the
  question or put a sentence between it and the answer, or if no answer there has a majority. What
  they reworded or put in is quoted as usual.
- **Any short sentence counts as an answer.** If a form ends "Act now. Thank you.", a sender who
  drops "Act now." has "Thank you." quoted as a change to it. A question as short as "More trees?"
  can be quoted in the same way, when the answer before it was swapped.

## Themes

- **A theme's name** is kept as typed, without the spaces at its ends. It can't be blank, be another
  theme's or "No theme", or have a semicolon. Names are compared ignoring capitals and spacing.
  Deleting a theme asks first, and takes its tags and its filter with it.
- **A tag belongs to a sentence,** so it's on every submission that has the same sentence, whatever
  its campaign or stance. A sender who changed that sentence or left it out doesn't get it. A
  signature can't be tagged, and gives no theme even if its words are tagged in another letter.
- **Themes are shown after their sentence,** in another type, and copying a quotation leaves them
  out. The tag button stays on the line of the sentence's last word. A theme that's made from that
  button is put on its sentence. If a tag takes a letter off the list of quotations, the focus goes
  on to the next letter.
- **A submission has its sentences' themes.** A person or a distinct text has the themes of all its
  submissions, whatever the filters, and is otherwise charted as before. The table, the quotations,
  the download and the gray bars go by each submission's own. So under a theme's filter, a bar can
  have more people than submissions.
- **The Themes chart** has a bar for each theme, in the order made, and then "No theme". Its bars
  overlap, and choosing several means any of them. A percentage is of the voices that pass the other
  filters.
- **Finding** lists each different sentence in the file that has a phrase's whole words in a row,
  ignoring capitals, punctuation and the filters. The one in most submissions comes first, and each
  is spelled as it first appears. Words are those of a distinct text, so "dont" finds "don't", but
  "child" doesn't find "child's". "Tag all" tags just the sentences that are listed then.
- **"Untagged"** leaves the letters that have a quoted sentence with no theme. With Added or
  Changed, it has to be a sentence of that kind. It stays on from one campaign to the next.
- **The download's last column, Themes,** has the submission's own, in the chart's order, joined by
  "; ".
- **"Save themes"** writes a row for each tag, and one with a blank sentence for a theme that has
  none, with the same marks against formulas as the other download.
- **"Load themes"** adds a file's themes and tags, and removes nothing. A name that's already there
  means that theme, which keeps its spelling. A file is refused whole for a missing column, or for a
  row that isn't valid CSV, has more cells than the headings, or has a name that no theme may have.
  Other columns are ignored. A cell is taken as one sentence, so a cell with two matches no letter.
- **Themes and tags stay when another file is opened,** though filters don't. Tagged sentences that
  aren't in the open file are kept, saved and counted on the page.
- **Leaving asks first** if the themes or tags differ from those last saved. A load that leaves just
  what's in its file counts as a save. A phone's browser may not ask, and the page can't tell if a
  save's download was canceled.

## Moving a letter by hand

- **"Move to a campaign"** is in a single voice's whole letter. It lists only the campaigns with the
  letter's own stance, since stances are never merged. It isn't offered if there are none, or for a
  blank comment.
- **Letters that are the same distinct text move together,** and are put back together, since one
  wording has one home. The whole letter says how many others there are. Letters that merely
  resemble it stay where they are.
- **The campaign's common wording is worked out again,** and all its letters are quoted against
  that. If the quotations were narrowed to one sentence's changes, they stay with that sentence, or
  go back to "All" if it's no longer common. The filters, themes and way of counting stay.
- **Campaigns keep their numbers and order,** so Campaign 1 may no longer be the largest. "Read the
  largest campaign" goes by their sizes now. The folded chart has the first seven, and any that has
  outgrown one of those.
- **"By hand"** follows the campaign's name in the table and the whole letter, but not in the
  download. A selected campaign says how many submissions were moved in, and how many of those the
  filters leave out. Sorting by "Belongs to" puts a campaign's moved letters together.
- **"Put back"** makes a moved letter a single voice again, and it can then go to another campaign.
  A letter that the page grouped can't be moved or put back.
- **Moves aren't saved,** and leaving doesn't ask about them. They last until you open a file, go
  back to the example or reload. A file that's refused leaves them as they are.

## What the brief left open

- **A campaign** takes three different people. A letter joins one if it keeps half of the form
  letter's three-word phrases, and those are either 20 or more, or half of its own. Where no two
  copies are the same, the form letter is the phrases that most of its senders used. "Mixed" and
  "Not stated" are kept apart just as support and opposition are.
- **A letter that pastes two form letters together** leaves both campaigns. It joins the one that it
  shares most phrases with, and the rest of it is quoted. It has to match that one as any letter
  does, so it can stand alone if both forms have fewer than 20 phrases. The two can still be taken
  for one form letter if three people sent them together in the same words, or if as many sent them
  together as sent one of them alone. And a campaign of only three or four people, who all edited it
  heavily, can be lost when any further letter has its phrases, pasted or not.
- **The common wording** is the sentences that more than half of the campaign's senders used.
- **No sentence ends** at "St.", "Rd.", "Ave.", "…", "।" or "؟", or after a line of 50 bytes or more
  with no stop, so that "St. Mary's" and wrapped lines stay whole. An addition there is quoted
  together with the form's sentence.
- **An unchanged copy is quoted as own words** if its lines are wrapped shorter than 50 bytes, or
  its stops have no space after them, since its sentences then end in other places.
- **Two sentences are the same** if they differ only in capitals, spacing, a bullet, a ">" in the
  margin, the style of quotation marks and dashes, or stops at the end other than "?". So "No, more
  cars" is quoted as a change to "No more cars".
- **A person** is an email address and a name together, whatever the neighborhood. So a couple who
  share an address are two people, but so are "Ann Lee" and "A. Lee" at one address. An address's
  letters that have no name are together one person. Without an address, a person is a name in a
  neighborhood, and each anonymous submission is a person of its own. A stand-in such as
  "[Redacted]", "Name withheld" or a noreply address counts as no name or no address.
- **If several people share an address,** a warning stays with the file. It says how many addresses
  are shared, and names the one with most people, or on a tie the first in the file.
- **Names and neighborhoods are compared ignoring capitals and spacing,** as in signatures. Capitals
  are paired as in English, so the Turkish "IŞIK" isn't "Işık". A bar has its neighborhood's first
  spelling. The table and the download have each sender's own.
- **An email address** is the first one in angle brackets, if the cell has any, as in
  `Ann Lee <ann@x.org>`. Otherwise it's the whole cell. Capitals make no difference.
- **A distinct text** is a stance and a run of words, ignoring capitals, spacing, punctuation and
  the sender's signature. So a form letter with an addition is a text of its own. Punctuation alone
  makes none: "No, more cars" is quoted as a change, but is the same text as "No more cars".
- **A voice is charted at one submission:** a person's latest, or a text's first. That's why all the
  charts have the same total. The quotations and the table follow the filters, but the switch never
  removes anything from them.
- **A few far-off dates are charted under "Other dates".** Take the middle date of all the file's
  dated submissions, or the earlier of two. A submission is far off if its day is more than 180 days
  from that. If at most a tenth of the dated submissions are far off, they're left out of the
  columns. Otherwise the columns cover every date, so a mistyped year still stretches the chart of a
  file with fewer than ten dates. "Other dates" counts and filters as "No date" does, and shows only
  if the file has any. The filters and the switch never change which are far off. Their dates stay
  as written everywhere else, and still decide a person's latest letter and a text's first.
- **A file is opened whole or refused whole,** with the row at fault. An unknown stance is refused
  and not guessed. A comma outside quotes can't be noticed if it leaves its row no longer than the
  headings, or than every other response.
- **A heading's capitals and punctuation are ignored,** so "Comment:" and "Name*" are read. But one
  with "#" in it never is, and of two that differ only in punctuation, the plainer is read, wherever
  it stands. A themes file's headings go by the same rule.
- **Other columns aren't read,** and nor is a second column of comments. The page names each one
  that has something in it.
- **A date or a time that can't be read is left out,** with a warning, and its row is kept. A time
  can follow the date, as 14:05, 2:05 PM or 2:05 p.m., and AM and PM may have a final stop. An
  offset can follow that, as Z or +01:00, or after UTC or GMT as +02:00, +0200 or +2. It decides
  which letter came later, but a letter is charted on the day that's written.
- **A zone's name after a time is ignored.** That's two to five capitals other than AM and PM, or a
  place such as Europe/London. With any other word there, the time is left out, with the warning.
- **In a download,** a cell that a spreadsheet would run as a formula gets a `'` before it. So does
  a sign such as `-` or `=` after a comma or a line break inside a cell, so Excel shows a `'` before
  each "-" of a bulleted list. The marks are taken out if the download is opened here again, which
  is known by its column "Counts as a text".

A file of 30,000 letters (15 MB) took about ten seconds to open when tried by hand. With 30,600
letters and 30 themes, a tag took under 0.4 seconds to show in the chart. With 30,000
letters, a move took 0.2 to 2 seconds, or up to 4.5 if it changed the common wording of them all.
That was at most 60% of the time that its file took to open. The page waits meanwhile.

## The code

site/src/rules/ has the rules, as plain functions, and study.stet there puts them together. Their
lemmas are in site/src/rules/proofs/. sample/ makes up the responses, dashboard.stet, source.stet and
codebook.stet (the themes) hold the state, and views/ draws it.

The page uses Stet's look, data table, diff view, dialog, menus, tabs, tooltips, range slider,
uploads and icons. The slider can't give a thumb's value in words, so views/date_chart.stet sets
that on its two inputs. These parts might have fitted, and were left:

- The list of quotations doesn't use extra/diff_view, which mixes the removed words in with the
  sender's. A quotation has to be only what they wrote. The whole letter's dialog does use it.
- widgets/toasts can't take a warning back, and a file's warnings have to go when it does.
- extra/panes fills a parent of fixed size, and this page scrolls and restacks on a phone.
- widgets/combobox's MultiSelect is a text field with chips, which is too large to follow every
  sentence of a letter. It also splits a new name at a comma, which a theme's name may have.
- Campaigns are chosen from a menu and not from widgets/combobox. There are usually only a few with
  the letter's stance, so there's nothing to type.
- The sentences that are found aren't in extra/data_table. They're a list to read and tag, like the
  quotations, with one order and a search of their own.
