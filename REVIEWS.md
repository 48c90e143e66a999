# Reviews

## 2027-01-09, of f040d76

I tried the built page in Chromium, by pointer and keyboard:

- **Moves:** twice over, put back in other orders, with a repeated text, with 40 campaigns, under a
  filter, across a refused file, and in 30,000 letters. The tag button at 390 to 1,440 pixels, and
  copying a quotation.
- **Themes and downloads:** saved, loaded twice and opened again, with quotes and formula marks.
- **Files:** odd headings, dates and times, short rows, stray quotes, wrapped letters, shared
  footers, one form letter inside another, and up to 30,000 letters.

I found four bugs, and none of them is in moves or themes. No proved rule failed. I didn't try
dropping files, the date slider, another browser or a screen reader.

Below, everyone opposes unless it says otherwise, and:

- O is "I am writing about the plan."
- G is "Keep the buses on Alder Street. Route nine is how we get to work. A longer walk to the stop
  will hurt older riders."
- F is "Save our parking on Alder Street. The shops depend on people who drive here. Not everyone
  can ride a bike. Think again."

### Bugs, worst first

**1. One letter that pastes two form letters together merges their campaigns.**

| Name | Comment |
|-|-|
| Ann Lee | O G I sell timber. |
| Bo Chan | O G My knees hurt. |
| Cy Diaz | O G We moved recently. |
| Di Eze | O G Mum is 91. |
| Ed Fox | O F Winters are icy. |
| Flo Gray | O F Nobody asked us. |
| Gus Hall | O F Rents keep rising. |
| Hal Ito | O G F |

- Right: two campaigns, with Hal in one of them. Without Hal, the page does find two, of 4 and 3.
  README.md says that a letter joins if it keeps half of the form letter's three-word phrases, and
  that where no two copies are the same, those are the phrases that most of its senders used. Ed,
  Flo and Gus keep only 5 of the 28 in O G.
- Seen: one campaign of 8, whose common wording is O G. The parking campaign is gone, and all of F
  is quoted as each of its senders' own words. There's no warning, and a letter that the page
  grouped can't be moved out.
- Size is no protection. With 600 letters of O G and 400 of O F, each ending in a line such as
  "Sender7 Lee, 8 Elm Street", there are campaigns of 600 and 400. Add Hal's, and there's one of
  1,001.

**2. A column headed "Comment #" is read in place of the one headed "Comment".**

    Comment #,Name,Stance,Comment
    1,Ann Lee,oppose,Keep the parking.
    2,Bo Chan,oppose,Keep the parking.
    3,Cy Diaz,oppose,Keep the parking.

- Right: one campaign of 3 and one distinct text, as there is if the first heading is "Comment ID".
  The file has the column that README.md asks for, under just that heading.
- Seen: three single voices and three distinct texts, whose letters are "1", "2" and "3". The
  comments aren't on the page or in the download. It does warn "This column wasn't read:
  “Comment”.", but doesn't say why, or what was read in its place.

**3. Some times are misread with no warning, so a person is counted by a stance that they withdrew.**

    Name,Date,Stance,Comment
    Ann Lee,2026-03-09 9:00 am.,oppose,Keep the parking.
    Ann Lee,2026-03-09 2:05 pm.,support,I changed my mind.

- Right: by people, 100% support. Or else a warning, which README.md promises for a time that can't
  be read, and which "2:05 p. m." gets.
- Seen: 100% oppose, and no warning. The download has the second time as 02:05:00. "2:05 P" and
  "2:05 下午" are read as 02:05 too.
- The same happens with "14:05 UTC+02:00" and then "13:00 UTC+00:00", which is 55 minutes later.
  README.md says that an offset decides which came later, but both offsets are dropped, here and in
  the download.

**4. A ">" that a sender puts at the start of a sentence is hidden, even in the middle of a line.**

Three people send "Traffic is bad. 50% of shops will close. Please think about the people who work
on this street every day." A fourth sends it with ">50%" for "50%".

- Right: the fourth's sentence is quoted as a change, as it is with "<50%". README.md ignores only
  a ">" in the margin.
- Seen: "Of 4 submissions, 0 added or changed something", and nothing is quoted, although the switch
  counts 2 distinct texts.

### For the owner to decide

Each of these follows README.md's rules or falls in a gap that it names, but could mislead a report.
I saw each one. I've left out the limits of signatures and sentences, which you've already settled.

1. **Should a row with too few cells be refused, or warned about?** Under Name, Stance, Comment, a
   comment with a line break and no quotes loses its second line. That line becomes the name of one
   more person, who is "Not stated". Under Name, Comment, Stance, a file that's cut off in its last
   comment opens with that letter shortened and "Not stated". Neither gets a warning.
2. **Should a comment that seems to have rows inside it get a warning?** If one comment opens a
   quotation mark and never closes it, and a later one ends in `6"`, the file is valid CSV. Four
   responses, two for and two against, opened as two, 100% against.
3. **Should a shared footer make a campaign?** Three unrelated one-line letters under the same
   40-word email disclaimer are a campaign. Four copies of G and three of F, all with that
   disclaimer, are one campaign, and F is quoted as its senders' own words.
4. **Should a form letter that contains a more popular one be a campaign of its own?** Four people
   send G, and three send one identical letter that's nearly four times as long and includes G.
   That's one campaign, and the rest of the longer letter is quoted as each sender's own words.
5. **Should short, obvious comments make a campaign?** "I oppose this.", "I oppose this plan.", "I
   oppose this plan entirely." and "I oppose this plan, it's unsafe." are one, with no common
   wording. As in 3 and 4, they can't be moved out.
6. **Should more names be stand-ins?** With no email and one neighborhood, three letters from "A
   resident" and two from "Prefer not to say" are two people. Three of the five opposed, but by
   people it's 100% support, with no warning.
7. **Should many nameless letters from one address get a warning?** With no Name column, five copies
   of F from a campaign website's address are one person and no campaign, and nothing says so. With
   "First name" and "Last name" columns, a couple at one address are one person, and the only
   warning is that those columns weren't read.
8. **Which of a person's letters is the latest, if they have one date and no time?** It's the lower
   row, so an export that lists the newest first counts the stance that was withdrawn.
9. **Is half a minute acceptable for 30,000 letters that are all different?** Generated prose with
   many phrases in common took 1 second to open for 3,000 letters, 5 for 10,000 and 30 for 30,000
   (14 MB). README.md gives about ten seconds for that size.

## 2027-01-09, of b6ee6fb

The code hasn't changed since the review above, so I looked where that didn't, in Chromium:

- **The date slider,** by pointer and keyboard: thumbs that meet, a file of one day, "No date", and
  a browser in another time zone.
- **Dropping:** one file, two, a folder, onto an open letter, and with the page scrolled down. Also
  pasting, and opening a small file while a large one is being grouped.
- **Common wording and "Compared with the form":** repeated sentences, numbered points, Japanese,
  and five mail-merged form letters among some 650 paragraphs of real prose.
- **The table:** searching, sorting and paging under filters. The example's download, opened again
  shuffled, doubled and in part.
- **At random:** 120 changes of filter or voice, with the stance, neighborhood and campaign charts
  compared with a count of the download, and 900 presses anywhere in the dashboard.
- **Size:** 2,000 campaigns, 10,000 neighborhoods, 50,000 tags and a letter of 3,000 sentences.
  Nothing took more than about five seconds.

I found four more bugs. No proved rule failed, but the first bug is one that a claim permits. I
didn't try another browser or a screen reader. G and F are as above, and everyone opposes unless it
says otherwise.

### Bugs, worst first

**1. A changed sentence isn't quoted if the form letter has the new sentence somewhere else.**

Ann Lee, Bo Chan and Cy Diaz send the first of these, and Di Eze sends the second:

    Do you want more parking? Yes. Do you want a bike lane? No. Please think about the people who work on this street every day.
    Do you want more parking? No. Do you want a bike lane? Yes. Please think about the people who work on this street every day.

- Right: Di's two answers are quoted. She reversed both, and SPEC.md says that selecting a campaign
  shows the sentences that senders added or changed.
- Seen: "Of 4 submissions, 0 added or changed something". Nothing is quoted, and her "Added or
  changed" in the download is blank. Yet the switch counts 2 distinct texts, and "Compared with the
  form" marks both changes.
- If she changes only "No." to "Yes.", that isn't quoted either, and the page says that she left
  "No." out. "Yes please." is quoted.
- README.md's "No addition is hidden" still holds to the letter, since each answer is the same
  sentence as one in the common wording.

**2. The common wording can be in an order that nobody wrote.**

| Name | Comment |
|-|-|
| Ann Lee | G F |
| Bo Chan | G F |
| Cy Diaz | G F I sell timber. It is heavy. |
| Di Eze | G F Mum is 91. I drive her. |
| Ed Fox | G F, with "scooter" for "bike", and then: My knees hurt. Winters are icy. |

- Right: G F, which ends "Not everyone can ride a bike. Think again." Everyone who has both
  sentences has them in that order, and without Ed the page does too.
- Seen: it ends "Think again. Not everyone can ride a bike." For Ann's untouched copy, "Compared
  with the form" then shows "Think again." as taken out in one place and added in another.
- It's the same with 200 senders of each row. It seems to be rare, though, as none of 96 campaigns
  that I generated at random had it.

**3. A sentence that a form letter repeats is shown as each sender's own insertion.**

Three people send F followed by "Save our parking on Alder Street.", so that it ends as it began.
Open any of their letters, and choose "Compared with the form".

- Right: "No changes", since all three letters are identical.
- Seen: "1 paragraph changed", with the closing sentence marked as inserted. The common wording
  lacks it too, although the campaign says that 0 added or changed something.

**4. The table's search doesn't find the stance "Not stated".**

In the example, search the table for "Not stated".

- Right: the 25 submissions whose Stance column says that, as "Mixed" finds its 205.
- Seen: "No results", even with the chart's "Not stated" bar chosen and those 25 in the table.
  "unstated", which the table never shows, finds them. Nor does "No date" find a row whose Date
  column says that.

### For the owner to decide

I saw each of these. Each follows README.md's rules or falls in a gap that it names.

1. **Should a dropped file's refusal or warnings be brought into view?** Scroll down to the charts,
   and drop a file that has the stance "maybe". The refusal is some 440 pixels above the window, and
   nothing in view changes, so the old file's charts can pass for the new one's. The warnings of a
   file that does open are out of view too.
2. **Should an Email cell that's no address get a warning?** Under Name, Stance, Comment, Email, take
   the row `Ann Lee,oppose,I like trees, but keep the parking.`, which has no quotes and leaves off
   its email. Her letter is "I like trees", with no warning. The rest is in the download's Email
   column, and isn't in the table or her whole letter.
3. **Is someone who gives their email only once two people?** Ann Lee of Docks opposes with her
   address, and four days later supports without it. By people that's one for and one against, with
   no warning.
4. **Should an apostrophe or a note in a name make another person?** With no email, F from "Ann
   O'Brien", "Ann O’Brien" and "Ann OBrien" is three people and a campaign. So is F three times from
   "Ann Lee (address withheld)". Three times from "Ann Lee", it's one person and no campaign.
5. **Should the table's search take a campaign's name as a whole?** In the example, "Campaign 2"
   finds 2,345 rows, which is every campaign's, and "Download these" writes them all. Campaign 2 has
   409.
6. **Should punctuation in a number make a distinct text?** "Score: -5" and "Score: 5" are one text,
   and so are "Make it 1.5 m wide." and "Make it 1-5 m wide."
