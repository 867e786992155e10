# Reviews

## 2027-01-08, at cb8c72e

**Tried on the page:** about 80 drafts and sessions, with text that looks like a heading, a list or a hold, and with the gaps that README.md names. Also striking a section twice, adding and changing holds in a struck one, Undo after pasting over a speech, reloads, two tabs and full storage (which warns). In Chromium, the keyboard, a phone and print.

**Tried on the code, without the page:** about 140 figures and dates, 40,000 drafts of junk (no panic), a hold added to every section of 6,000 random drafts, and a speech of 960 sentences (the work grows about in step with its length).

No proved rule failed, and nothing was wrong with Strike section itself. The bugs are all in how a draft is read.

Each case uses this draft, with a sample time of 150 seconds. The opening ends at 0:11. A " / " stands for a line break.

    First, cost. Second, health.

    Cost
    X

    Health
    Lungs heal.

### Bugs, worst first

**1. A sentence that begins "Point taken:" ends its argument, which is then stamped heard.**

- Input: a limit of 0:18, and X is "Fares rose. / Point taken: pupils walk."
- Right: Cost ends at 0:24 and is cut short, as it is with "Point taken, pupils walk." The line ends like a sentence, so by Part E it's no heading. It needn't be short either, since a paragraph of two sentences does the same.
- Got: Cost is **Heard**, at 0:15, though the bell falls in the rest of it. "Point taken" is a new main section, and those words aren't timed. Strike section on Cost leaves "pupils walk." standing, and Copy as cut has "# Point taken".
- Bold words before a colon do the same, as in "\*\*Remember:\*\* pupils walk." and "\*\*Fares hurt the poor:\*\* pupils walk." Part E and README.md make a heading of that form only for the nine labels, which stay inside their argument.

**2. "Example" isn't read as a label, so an unwritten argument is stamped heard.**

- Input: a limit of 1:00, and X is the empty outline "Claim: / Warrant: / Example:".
- Right: Cost is "Nothing said", as it is with "Examples:". Part E and README.md list Example as a label, with or without an "s".
- Got: Cost is **Heard**, on the sentence "Example:", and the judge hears 2 of 2.
- It's wrong in a written argument too. With a limit of 0:22, and "Fares rose. / Example: / Pupils walk.", Cost should end at 0:20 and be heard. It's cut short at 0:25, and has no subheading to strike. "Example" without its colon is also timed as speech.

**3. A figure that ends a sentence at the start of a line is dropped from the speech.**

- Input: a limit of 0:36, and X is wrapped as text from a PDF is: "The fare is paid by every pupil who is over the age of / 16. They pay the most."
- Right: Cost ends at 0:37 and is cut short, as it is when that's one line. Figures are timed as they'd be spoken, and nothing was struck.
- Got: Cost is **Heard**, at 0:35. The 16 isn't in Part B or Part D, and Copy as cut hands back "…over the age of / - They pay the most." Nothing says that it has gone, though Edit still has it.
- A lone "47. That is how many now walk." loses its 47 too, with no list anywhere near it.

**4. A heading such as "Health reasons" is read as speech.**

- Input: a limit of 0:20, X is "Fares rose.", and the heading "Health" is "Health reasons".
- Right: both points are heard, at 0:15 and 0:19, as with "Health grounds". By Part E, a line of up to 8 words that doesn't end like a sentence is a heading, and README.md's exceptions don't include this one.
- Got: Health is "No section", and Cost is cut short at 0:22, with "Cut 0:03 to save it". "Economic reasons" is missed too, even with a blank line on each side.

### For the owner to decide

Each follows from a rule or a limit in README.md, but could hurt a coach. Those that the owner has already settled are left out. The first three give a false "Heard".

1. **Should a hold that shares its line count, or get the notice?** With a limit of 0:30 and X as "Fares rose.", put "Rebuttal [Live 1:30]" above Cost. It takes no time, there's no notice, and the judge hears 2 of 2. A bold "\*\*[Live rebuttal 1:30]\*\*" also takes no time, and ends the argument that it's in. "[Live rebuttal 1:30]." is timed as a few words.
2. **Should "Cost (continued)" continue "Point 1: Cost"?** It doesn't repeat the whole title, so the point is heard on its first part, though the bell cuts off the continuation.
3. **Should an empty outline at the end of a draft be unwritten?** If Health's only lines are "Claim: / Warrant: / Impact:", the last is timed as speech, and Health is heard.
4. **Should striking a continuation that stands apart give the point back to its first part?** Now it's "Nothing said", though Cost still stands above the rule. The same cut, copied and pasted back in, is heard.
5. **Should an empty subpoint take in the next argument?** If X is "Fares rose. / Subpoint B", then "Subpoint B · Health" is a subheading of Cost. Cost's time includes Health's, and Strike section on Cost strikes Health too.
6. **Should Copy as cut keep a heading that has no text?** A last line with no stop, such as "We want our air back" above "Conclusion", is taken for one. It's then missing from the copy, though nothing was struck.

Seen once in the 6,000 random drafts, and unlikely in a real one: if the opening also promises jobs, and the rest is "Evidence: / ## Health / Fares rose. / Health", adding a POI to the opening turns Health from a subheading into a main section. README.md says that a hold changes no such reading.

## 2027-01-08, second review, at f405b68

This one looked where the first didn't, mostly at finding promises and linking them. The code hasn't changed, so the four bugs above are still open.

**Tried on the code:** about 120 openings and layouts, with text as a word processor pastes it, and 30 lines of figures, capitals and other scripts. Every bug and question below was then seen on the page.

**Tried on the page:** about 70 drafts and sessions, with Relink through an edit, Copy as cut pasted back in, Edit left open while another tab pastes, saved speakers in two tabs, and damaged storage. In Chromium, the stopwatch in a hidden tab, the Relink menu on a phone, and dark mode. An hour's speech, the same as one paragraph, 400 promises and 100 holds each took only seconds.

No proved rule failed, and nothing panicked. Each case has a sample time of 150 seconds, and a " / " stands for a line break.

### Bugs, worst first

**1. The first promise is dropped if the next sentence promises two more.**

- Input: a limit of 0:30, and "I will first discuss cost. I will then cover health and jobs. / Health / Lungs heal. / Jobs / Mills shut."
- Right: Cost is flagged "No section", and the judge hears 2 of 3, as with "First, I will discuss cost." By Part E it's announced, and it isn't a statement of the whole case. It's also found if the second sentence is just "I will then cover health."
- Got: Cost isn't in Part A, and **the judge hears 2 of 2 in full.** It's missing too if a Cost section comes last and the bell cuts it short. Relink can't bring it back.
- "I will discuss cost. Then I will cover health and jobs." does the same.

**2. A conclusion delivers a point, so an argument that was never written is stamped heard.**

- Input: a limit of 1:00, and "First, cost. Second, public health. / Cost / Fares rose. / Conclusions / Cost and public health both matter."
- Right: Public health is "No section", as it is under the heading "Conclusion". Part E says that a conclusion delivers nothing.
- Got: Public health is **Heard**, and the judge hears 2 of 2. So it is under "Closing statement", "Closing remarks" and "Concluding remarks".
- Even "Conclusion" delivers through a subheading, if a sentence comes first. With "First, cost. Second, health. / Cost / Fares rose. / Conclusion / Vote for us. / ## Health / It is bad.", Health is Heard. Without "Vote for us.", it's "No section".
- Such a subheading also takes the link from the real argument. Set a limit of 0:20, and paste "First, cost. Second, health. / # Cost / Fares rose. / # Health / Lungs heal. / # Conclusion / I have shown two things. / ## Cost / It is dear. / ## Health / It is bad." Both arguments end before the bell, but both points are **Never reached**.

**3. A heading is read as speech if the line under it begins with a small letter.**

- Input: a limit of 0:20, and "First, cost. Second, health. / Cost / Fares rose. / Health / a) Lungs heal. / b) Hearts heal.", with a blank line above each heading.
- Right: Cost is heard at 0:15, and Health is cut short, as with "A)" and "B)". By Part E, "Health" is a heading, and README.md's exceptions don't include this one.
- Got: Health is "No section", and Cost is cut short at 0:26, with "Cut 0:07 to save it".
- The heading is also lost above "iPhones harm eyes.", even if it's "Point 2: Health", and above a word processor's "o" bullet.
- So is one straight below a bullet that has no stop, as in "Cost / - Fares rose / - Fees rose / Health / - Lungs heal". With stops on the bullets, it's found.

**4. Ordinary words in capitals are timed as if they were spelled out.**

- Input: a limit of 0:22, and "First, cost. Second, health. / Cost / THREE STRONG schools shut. / Health / Lungs heal."
- Right: both points are heard, at 0:17 and 0:21, as with "Three strong". Part E gives each syllable one beat, and capitals for emphasis add none.
- Got: those two words take 11 beats in place of 2. Cost is cut short at 0:26, and Health is never reached. Nothing on the form shows why.
- The page's own example takes 2:15 in capitals, as on cue cards, and 1:57 as it's written, at its own sample time of 40 seconds.

**5. A speaker who mentions their partner's points loses their own.**

- Input: "My partner has made two points. I will add two more. First, cost. Second, health. / Cost / Fares rose. / Health / Lungs heal."
- Right: Cost and Health are promised. Part E leaves out the partner's part only "up to the next 'I will'".
- Got: no promises are found. Both are found without the first sentence.
- None are found in "I have 5 points: cost, law, jobs, health and noise." either, though "five points" and "4 points" work. "Six points" is missed too.

### For the owner to decide

Each follows from Part E or a limit in README.md, but could hurt a coach. The first five give a false "Heard".

1. **Should "police" match "policy"?** With a limit of 0:25, paste "First, cost. Second, the police. / Our policy / Buses are free. / Cost / Fares rose. / Police numbers / They fall." The police are heard under "Our policy", though "Police numbers" is cut short. "Planes" goes to "Our plan" in the same way.
2. **Should "Refutation" count as a rebuttal?** "Refutation on health" takes the link from a later "Better health for young pupils", so Health is heard though the bell cuts its argument. "Rebuttal on health" doesn't. "Their case / They say health is fine." delivers Health too.
3. **Should one heading take two points while the second has a heading of its own?** For "First, the cost to families. Second, the health of pupils.", both go to "Cost to families and pupils", and none to "Better health for all young people".
4. **Should the form say when an edit drops a link made by hand?** Relink Health from "Health warning" to "Lungs", which is cut short, and then rename that heading "Our lungs". The link goes back to "Health warning", and the stamp turns to Heard with no notice.
5. **Should a footnote's number that's pasted as a plain digit be a source's mark?** A short line such as "Fees rose.1" becomes a main heading, which ends its argument early. With a raised "¹", it doesn't.
6. **Should a promise have a link if another uses all of its words?** For "I have two points: health and mental health.", Health is "No section", with "Write one", although a section is headed "Health". "Summary justice" never gets its own heading either.
7. **Should a promised rebuttal count when headings are only numbers?** For "First, I will rebut their case. Second, cost. Third, health.", above Rebuttal, Argument 1 and Argument 2, Cost goes to Argument 2 and Health has no section.
8. **Is "Second, they claim lives." the other side's point?** In a speech against zoos it's the speaker's own, but it's left out of the tally. Part E doesn't give this rule.
9. **Should Edit warn that another tab has replaced the speech?** Saving it writes over the new speech and its cuts. Undo brings them back, but only in the tab that saved.
