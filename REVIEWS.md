# Reviews

## January 9, 2027, at 8a9bb1c

I read the rules, the state and the views, and drove the built page in Chromium, on Tokyo time. I found two bugs. Each case starts at 22:00 on Sunday, February 28, 2027, in a new browser, with the sample's dishes.

These went right: Freeze on all of a row and on part of one, double clicks on a row's buttons at 1400 and 390 px, composing Japanese in a cell and in an exclusion, odd amounts, a copy that's cut short, opening a copy and undoing that, and full storage. An edit took under 0.1 s with 120 past weeks, and about 2 s at worst, with 40 weeks planned and 8 of them gone by unopened. I didn't try two tabs, another browser or a real phone.

### Bugs

**1. Portions that were made with egg are suggested for a child who can't have egg, once the recipe is changed.**
- Input: keep the sample, in which Hana can't have egg and Mini hamburg has Eggs. Tick Mini hamburg as made in Sunday prep. Open the page again on Saturday, March 13, when 2 of that batch are left in the freezer and are offered only to Ren. Under Dishes, remove Eggs from Mini hamburg, as a parent would who means to make the next batch without. Go back to Week.
- Right answer: those 2 portions still have egg in them, so they aren't offered to Hana or planned for her box. SPEC.md says "Suggestions never include an ingredient excluded for that child", and the page itself recorded the batch while the dish had Eggs.
- What it did: Hana's Monday main offers "Mini hamburg?". After Use, her cell says "Made on Sun, Feb 28, and frozen", and Sunday prep says to thaw it. Nothing warns of the egg, in the dish's form or afterward. Leftovers that were added before the change go the same way, and typing the dish in her cell also gives her the old portion, with no new batch.

**2. Ticking a job as made takes a thaw off the same card, so a portion is packed three nights after it was thawed.**
- Input: press "Start my own". Under Portions, add 1 Kinpira, made on February 21, in the freezer. Type Kinpira in Monday's and Wednesday's Side 1. Sunday prep says "Make 6: chill 1, freeze 5" and "Thaw Kinpira: Move 1 to the fridge, made on Sun, Feb 21". Do both, and then tick Made, which is the card's only box.
- Right answer: Monday's box keeps the thawed portion and Wednesday's the chilled one, as happens with no tick. README.md says that a thawed portion is packed by the next day, and the parent only did what the card said. Its Limits allowed a tick to change what another job chills or freezes, but not to drop a thaw, and advised ticking each job as it's finished. A thaw can't be ticked or pinned.
- What it did: the thaw leaves Sunday's card with no message, and the two cells swap portions. Monday gets the new one. Wednesday gets the one from February 21, which has been in the fridge since Sunday, and Tuesday evening says to thaw it. Karaage on Monday and Tuesday does the same.

### For the owner to decide

README.md names each of these gaps. I tried them, and each could hurt someone.

- **Common ways of writing an allergen are missed.** かに misses ズワイガニ, which was then suggested for that child. Wheat misses しょう油, 強力粉 and Spaghetti, soy misses しょう油 and 油揚げ, and milk misses Yoghurt and Parmesan. Family warns only if an exclusion catches nothing at all, so with カニカマ on the list, かに looks as if it works.
- **"eggs and milk" rules out neither.** Family does warn of it.
- **A thaw isn't recorded until midnight.** With 2 Karaage frozen, for Monday and Friday, thaw one on Sunday as the card says, and then cancel Monday's box. On Tuesday, both are listed as in the freezer and good until March 7.
- **A batch that's cooked but not ticked can vanish, and Freeze is a new way to cause that.** With 3 Karaage from February 27 in the fridge and Karaage in Thursday's box, cook Sunday's 6 without ticking, and then freeze the 3. On Monday the stock is 3, and the house has 9.
- **Ticking one of two jobs for a dish rewrites the other.** With Mini hamburg in eight cells, ticking the second job turned the first from "chill 4" to "chill 1, freeze 3". If both have been cooked by then, the page goes by 3 frozen portions that are really in the fridge.
- **Freeze can turn good portions into waste.** With 7 fridge days and 3 freezer days, 3 Karaage from February 24 are good until March 3. Freeze says "Froze 3 Karaage. Use by Sat, Feb 27", which has passed.
- **A clock that was set ahead isn't recovered from.** After one edit in 2028 and a return to the right date, the page stays in 2028, with all of its stock expired, and doesn't say why.
