# Reviews

## January 9, 2027, at 8a9bb1c

I read the rules, the state and the views, and drove the built page in Chromium, on Tokyo time. I found two bugs. Each case starts at 22:00 on Sunday, February 28, 2027, in a new browser, with the sample's dishes.

These went right: Freeze on all of a row and on part of one, double clicks on a row's buttons at 1400 and 390 px, composing Japanese in a cell and in an exclusion, odd amounts, a copy that's cut short, opening a copy and undoing that, and full storage. An edit took under 0.1 s with 120 past weeks, and about 2 s at worst, with 40 weeks planned and 8 of them gone by unopened. I didn't try two tabs, another browser or a real phone.

### Bugs

**1. Portions that were made with egg are suggested for a child who can't have egg, once the recipe is changed.**
- Input: keep the sample, in which Hana can't have egg and Mini hamburg has Eggs. Tick Mini hamburg as made in Sunday prep. Open the page again on Saturday, March 13, when 2 of that batch are left in the freezer and are offered only to Ren. Under Dishes, remove Eggs from Mini hamburg, as a parent would who means to make the next batch without. Go back to Week.
- Right answer: those 2 portions still have egg in them, so they aren't offered to Hana or planned for her box. SPEC.md says "Suggestions never include an ingredient excluded for that child", and the page itself recorded the batch while the dish had Eggs.
- What it did: Hana's Monday main offers "Mini hamburg?". After Use, her cell says "Made on Sun, Feb 28, and frozen", and Sunday prep says to thaw it. Nothing warns of the egg, in the dish's form or afterward. Leftovers that were added before the change go the same way, and typing the dish in her cell also gives her the old portion, with no new batch.

**2. Ticking a job as made takes a thaw off the same card, so a portion is packed three nights after it was thawed.**
- Input: press "Start my own". Under Portions, add 1 Kinpira, made on February 21, in the freezer. Type Kinpira in Monday's and Wednesday's Side 1. Sunday prep says "Make 6: chill 1, freeze 5" and "Thaw Kinpira: Move 1 to the fridge, made on Sun, Feb 21". Do both, and then tick Made, which is the card's only box.
- Right answer: Monday's box keeps the thawed portion and Wednesday's the chilled one, as happens with no tick. README.md says that a thawed portion is packed by the next day, and the parent only did what the card said. Its Limits allowed a tick to change what another job chills or freezes, but not to drop a thaw, and advised ticking each job as it's finished. A thaw can't be ticked or pinned.
- What it did: the thaw leaves Sunday's card with no message, and the two cells swap portions. Monday gets the new one. Wednesday gets the one from February 21, which has been in the fridge since Sunday, and Tuesday evening says to thaw it. Karaage on Monday and Tuesday does the same.

### For the owner to decide

README.md names each of these gaps. I tried them, and each could hurt someone.

- **Common ways of writing an allergen are missed.** かに misses ズワイガニ, which was then suggested for that child. Wheat misses しょう油, 強力粉 and Spaghetti, soy misses しょう油 and 油揚げ, and milk misses Yoghurt and Parmesan. Family warns only if an exclusion catches nothing at all, so with カニカマ on the list, かに looks as if it works.
- **"eggs and milk" rules out neither.** Family does warn of it.
- **A thaw isn't recorded until midnight.** With 2 Karaage frozen, for Monday and Friday, thaw one on Sunday as the card says, and then cancel Monday's box. On Tuesday, both are listed as in the freezer and good until March 7.
- **A batch that's cooked but not ticked can vanish, and Freeze is a new way to cause that.** With 3 Karaage from February 27 in the fridge and Karaage in Thursday's box, cook Sunday's 6 without ticking, and then freeze the 3. On Monday the stock is 3, and the house has 9.
- **Ticking one of two jobs for a dish rewrites the other.** With Mini hamburg in eight cells, ticking the second job turned the first from "chill 4" to "chill 1, freeze 3". If both have been cooked by then, the page goes by 3 frozen portions that are really in the fridge.
- **Freeze can turn good portions into waste.** With 7 fridge days and 3 freezer days, 3 Karaage from February 24 are good until March 3. Freeze says "Froze 3 Karaage. Use by Sat, Feb 27", which has passed.
- **A clock that was set ahead isn't recovered from.** After one edit in 2028 and a return to the right date, the page stays in 2028, with all of its stock expired, and doesn't say why.

## January 9, 2027, second review, at 3e72853

I looked where the review above didn't, and drove the built page in Chromium, on Tokyo time. I found two more bugs. Each case starts in a new browser, with the sample's dishes, at 22:00 on Sunday, February 28, 2027, unless it says otherwise.

These went right: two tabs changing cells, exclusions, ticks and the same dish, going Back to a page whose data another tab had changed, emulated touch with Japanese half composed, an exclusion that's left without Enter, full-width digits, a dialog left open over midnight, the stock in a copy that's opened two days later in another profile, and unreadable saved data. An edit took about half a second with 5 children and 209 dishes, or with 14 weeks planned. In some 40,000 generated households, no batch was added by time passing, by a tick, or by pinning a job as it stood. I didn't try another browser, a real phone or paper.

### Bugs

**1. Ticking one job moves another to the next day, in a session that's within its time, so food is offered after its keeping time.**
- Input: at 20:00 on Monday, March 1, press "Start my own", add a second child, and press "Back to now" under Week. Give Child 1 Yakisoba, Sesame spinach and Broccoli on Wednesday, and Yakisoba and Karaage on Thursday. Give Child 2 Yakisoba on Thursday. Monday evening has Yakisoba and Broccoli, in 17 of 20 minutes. Cook both, and then tick Yakisoba. Open the page again on Wednesday evening.
- Right answer: Broccoli stays on Monday's card, to be ticked next. It keeps 2 days, so Wednesday is its last. SPEC.md says that no portion is packed after its keeping time. README.md warns in general that a tick can alter another job, but its Limits say that a cooking job may move "in a session that's over its time", and this one isn't.
- What it did: Broccoli left Monday's card for Tuesday's, with no message, so it could no longer be ticked that night. On Wednesday it's listed as made on Tuesday, "use by Thu, Mar 4", and both children's Thursday boxes offer it, when it will be 3 days old. Use puts it in. The tick also moved the other Yakisoba job from Tuesday evening to Thursday morning.
- This is like bug 2 above, but for a cooking job. It's rare: 5 of 12,000 generated weeks of the sample's dishes had such a tick.

**2. Emptying a cell with a click, Backspace and Enter fills it with another dish.**
- Input: press "Start my own", and type Karaage in Monday's Main. Click that cell, press Backspace or Delete, and then Enter.
- Right answer: the cell stays empty. README.md says that Delete clears, and the same two keys do leave a cell empty if it was reached with the arrows.
- What it did: the list of dishes stayed open, and Enter took its first. The cell has Ginger pork, Sunday prep makes 4 of it, and Shopping has its ingredients. In the sample, doing this to Ren's Monday Main puts the Karaage straight back.

### For the owner to decide

I tried each of these. They may be meant, but each could hurt someone.

- **Undo on Shopping takes back something that's out of sight.** Add peanut to Ren's exclusions, go to Shopping, tick the wrong line and press Undo. The tick stays and the exclusion goes, with no message. Ctrl+Z there takes back a job's Made tick in the same way.
- **One Backspace too many joins two exclusions.** In an empty "can't have" field, Backspace or a click on a chip opens that exclusion for editing. With egg and milk, Backspace and then typing soy leaves egg and "milksoy", so neither milk nor soy is ruled out. Family does show it.
- **A box that has gone to school is open until noon.** At 10:00 on Monday, "Use 3 spare portions" put last night's Kinpira in Monday's box, and at noon it left the stock, though it would still be in the fridge. "Empty this week" at that hour puts the portions that were packed back in the stock.
- **A job that's pinned to a morning can lose its box overnight.** With Ginger pork on Monday and Thursday, move its job to Monday morning and size it to 1. On Sunday it says "Make 1: pack 1". On Monday, with no edit, it says "Make 1: freeze 1" and "No box uses it", and the card says to defrost one of Sunday's.
- **In a session that's over its time, a tick can drop a job from the card,** as README.md says, with the same harm as bug 1. Give the sample's Sunday prep 50 minutes and tick Grilled salmon, and Broccoli goes.
- **Shopping's ticks outlast "Start my own", and aren't in a copy.** Chicken that was ticked while trying the sample is shown as bought for the family's own Karaage.
- **A copy that's opened midweek in a new browser shows the next week,** which was the sample's, so it can look as if its boxes were lost. "Back to now" finds them.
