# Where the Bell Falls

A page for a school debate coach. It times a pasted speech at the student's own pace, and returns it as an adjudication form, with the time down the margin, a heavy rule where the bell falls, and a stamp on each point that the opening promised. It has no server, and keeps its data in the browser.

It's written in Stet, whose pages are experimental. This one has been tried only in Chromium.

## Using it

1. **Paste a speech,** with each section's heading on a line of its own.
2. Enter the time limit, and how long the student took over the sample passage. **Time a reading** shows the passage with a stopwatch, and **Saved speakers** keeps each student's pace.
3. Check the promises and their sections. **Relink** overrules a wrong match.
4. Click a sentence to strike it out, and again to restore it. The chart beside the form shows the last argument climbing above the rule.
5. **Print** the form, or **Copy as cut** to hand the shorter speech back.

Part E of the form explains how promises, headings and links are recognized.

    stet run --watch    # serves the page (needs Node 22.15 or later)
    stet test           # runs the tests, a few of them in Chromium
    stet prove          # proves the claims
    stet release        # writes the site to site/dist

## The rules that it keeps

These are **proved,** for every speech, pace, limit and set of cuts, and for any call that returns. They take the sentences' beats, the promises and the links as given.

- The sections' times, in whole seconds, add up to the whole speech's, and none is negative.
- A point is stamped heard exactly when it has a section, some of that section is left to say, and the section ends before the bell. That goes by the unrounded time.
- A point is flagged "No section" exactly when it has no link, and no promise that was found is dropped from the verdict.
- The stamps agree with the rule. The sentence that the bell interrupts comes after every heard section, inside the one that's cut short, and before every one that's never reached.
- Striking a sentence and restoring it leaves the same sentences standing, at the same times. Striking more never makes anything later.

These are **only tested:**

- Figures and dates are timed as they'd be spoken. Counting syllables, and so each sentence's beats, is an estimate from English spelling.
- Finding the sentences, the headings and the promises, and linking promises to sections.
- Which word the rule falls after, within its sentence.
- Cuts and links made by hand follow their sentences and headings through an edit.
- All that the page draws, saves and copies.

The estimated times haven't been compared with recordings of real speakers.

## Where the brief was silent

- A section that ends on the very instant of the bell hasn't ended before it, so its point is cut short.
- A section with every sentence struck out delivers nothing. Its point is flagged "Nothing said", although the section does end before the bell.
- Striking out the sentence that makes a promise withdraws it. The point keeps its stamp, faded, and leaves the tally.
- Headings aren't spoken, and each one begins a new section, even a subheading. A sign-off with no heading belongs to the last section.
- Figures are read in the British way. "3/4/24" is the third of April, and "5m" is five million.
- A limit can be up to an hour, and a reading of the sample from 10 to 180 seconds.
- The page holds one speech at a time. Undo brings back the one before, until the page is reloaded.

## The code

| In site/src | Has |
|-|-|
| spoken/ | figures and dates in words, syllables and beats |
| draft/ | a pasted draft's sections and sentences, and the coach's marks on it |
| promises/ | finding promises, and matching them to sections |
| timing/ and adjudication.stet | the pace, the clock, the bell and the stamps, with their proofs |
| desk.stet and squad.stet | the state that's saved |
| app.stet and views/ | the page, with each view's styles and tests beside it |

It uses Stet's look, data table, undo, dialogs, menus, toasts, tooltips and icons. It leaves out these parts:

- **panes,** since the form has to scroll and print as one sheet.
- **diff_view,** since a struck sentence has to stay a button, with its time beside it.
- **combobox,** since a squad is short, and its menu also saves and forgets a student.
- **uploads,** since a draft is pasted from a word processor, whose files the page couldn't read.
