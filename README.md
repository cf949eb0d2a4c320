# Lunch Box Batch Grid

Plan a week of bento by typing dishes into a grid. The page works out when to cook each batch, what to freeze and thaw, which mornings are too full and which portions would be wasted, and it makes one shopping list. It has no server, and keeps everything in the browser.

It's written in Stet, whose pages are experimental. It has only been tried in Chromium.

## Using it

- **Week.** Type a few letters in a compartment, in English or Japanese, and press Enter. The arrows move, Backspace or Delete clears and Ctrl+Z undoes. Enter leaves a cell that you've just cleared empty, unless you've moved to a dish in its list. A yellow cell offers a portion that would be wasted. Each session's jobs are below the grid, and on a narrow screen a button at the top goes to the next session of the week on show.
- **A session's card** has a button for that date's minutes. Each cooking job has a menu to move it, size it or unpin it, and a box to tick once it's made.
- **Shopping** has the ingredients of the week's batches that are still to be cooked. Copying it leaves out the amounts that you've ticked. Ticking or unticking a line is one step to undo, in order with your other changes.
- **Portions** shows what becomes of every batch. Add leftovers here, take out what's been eaten, or freeze the spare portions that are in the fridge. When you open it, "Made on" starts as yesterday before noon, and as today from noon on.
- **Dishes** has each dish's batch size, preparation time, keeping times and ingredients. The sample's keeping times are examples, and not food safety advice.
- **Family** has the children, what each can't have and the names that are fine for them after all, your time limits, and a copy of your data to save.

To run it, with Node 22.15 or later:

    stet run --watch                   # serves it at http://127.0.0.1:8080
    stet prove --thorough
    stet test --thorough --scripts     # some of the tests need Chromium
    stet release                       # writes the site to site/dist

## The rules that it keeps

The proofs are about the code in site/src/rules, and cover the calls that return, so they don't rule out a panic. Apart from the rule on asking first, below, nothing that's drawn is proved, and nor is state.stet, which reads the clock, saves, undoes and passes the household to the rules. Page tests cover those, and read back the cells, jobs, totals and lists. Saved data is checked as it's read.

The proofs go by what the page has recorded, which can differ from what's in your kitchen. It records a job when you tick it or its session ends, and a thaw can't be ticked. Until then, a change other than a tick can alter or drop a job that you've already done.

**No portion is packed before it's cooked, or after its keeping time.**
- Proved: every cell that's still to be packed gets exactly one portion, of the dish that was typed there. It's cooked by that morning, and is within the fridge or freezer time that was entered. One that's recorded as thawed is packed by the next day, or the same day if its dish has 0 days in the fridge. No cooking is planned for a session that has gone.
- Proved: each cell is told the day that its portion is made, and whether it's fresh, chilled or frozen. Each new batch has a job to cook it, and isn't thawed before that. Doing a session's jobs, as they stand when it ends, leaves the portions where the stock says they are.
- Proved: when a session ends, each portion that's left keeps its date and its place, unless it's thawed that night for the next day's box. A new batch's spare portions go where they last longer.
- Only tested: how many portions the later sessions are shown to thaw, and that what has been thawed is used first.

**Every portion made is packed, stored or shown as waste.**
- Proved: the plan starts from all of the stock, and takes no more from a batch than it has. A batch's packed, stored and wasted portions add up to its size in its first week, and in each later week to what the week before stored. The totals add up in the same way. A spare portion counts as stored just when it will still be good on the next Monday.
- Proved: when a session ends, the stock is all that was there or was cooked, less what was packed, for each dish, date and place. A session is skipped only if it has nothing to do. However long the page is closed, the portions in stock and in past boxes never become fewer.
- Proved: adding or eating portions changes the stock by just those. Throwing out removes just the ones that won't be good on the next school day. Changing a dish changes no portion's date or place, or how many there are.
- Only tested: which week is a batch's first.

**Suggestions never include an ingredient excluded for that child, or freeze a dish marked unsuitable.**
- Proved: if a child's exclusions keep a dish with portions in stock out of their box, or out of their suggestions, they still do after any change to its recipe. Each portion keeps its former recipes as sessions end and as it's frozen or thawed. Below, a dish's names and ingredients include those.
- Only tested: the message on saving, and that only the new recipe counts once the old portions are gone.
- Proved: a suggestion is for an empty cell that can still be filled, and none of the child's exclusions is found in the dish's names or ingredients, unless that very name is marked as fine for that child and that exclusion. A dish with no ingredients isn't suggested for a child with exclusions. A suggestion comes from the freezer only if the dish suits freezing. No plan packs a frozen portion of an unsuitable dish, and no job says to freeze one.
- Proved: a suggestion is of a batch that the plan has a portion to spare of. That portion is cooked by the cell's morning, is within its keeping time, and has its last day at most seven days later.
- Proved: a cell's list of dishes flags just those that are excluded for its child. Until you type, it shows only dishes that could be suggested for that child, and the one that's already in the cell. Putting an excluded dish in a cell is refused, and filling a box from another leaves it out. The warning lists just the unpacked cells that have one.
- Proved: an exclusion is found in any name that contains it, once both have had their case, accents, width and kana evened out.
- Proved: marking or unmarking a name changes no other name's mark, and no other exclusion's. A name that differs from the exclusion only in case, accents, width or kana can't be marked. Changing a child's exclusions keeps the marks of just those that remain.
- Only tested: that the exclusion's plural and its allergen's other names can't be marked, and which names Family lists.
- Only tested: the rest of how names are matched. That's the evening out itself, plurals, gaps and punctuation, the allergens' other names and their foods, splitting a typed list, and that unrelated names don't match.
- Only tested: that suggestions and completions are offered at all, and which cells the suggestions get.
- Checked on every call: that a suggestion cuts the waste without another batch, by planning with it.

**A batch that you pinned is cooked exactly once, in your session and at your size.**
- Proved: the plan has one batch for each pin, with its dish, session and portions. No session that has one is skipped, however long the page is closed. When it ends, the batch joins the stock as above, and just that session's pins go.
- Proved: moving or sizing a job adds or replaces just its own pin, and unpinning removes just that. The sessions that it can move to are exactly the others of its week that haven't ended and that safely reach its earliest box. Changing the menu, a session's minutes or a dish leaves the pins and the ticked jobs alone, and removing a dish takes just its own.
- Proved: the page adds a batch only for a box that no stock, pinned batch or batch that it has already added has a good portion to spare for. The one exception is a box that a tick has left to a later session, as described below, which passes over that day's portions. The page puts a batch in a session with 0 minutes only if that box's morning has 0, and so has each evening left in its week that could safely fill it.
- Only tested: that what goes off first is used first, and that starting afresh removes the pins, the ticked jobs and the sessions' minutes.

**What you tick as made is counted exactly once, and keeps its true date.**
- Proved: a tick adds just that batch's portions to the stock, dated today, frozen where its job said so and otherwise in the fridge, and removes its pin. It does nothing outside the job's session, or that Sunday for Sunday prep, or if the batch is no longer in the plan. From then on the portions are stock, under the rules above. A ticked job is kept until its session ends, and no longer.
- Only tested: that its ingredients count as used, and what its card shows.

**Ticking a job changes nothing else that its card told you to do.**
- Proved: a tick pins each of the card's other cooking jobs, in that session and at its size, so it's cooked as above. Other pins keep their sessions and sizes.
- Only tested: that no job joins the card, that the numbers to pack, chill and freeze and the thawing stay, that the session's end records the same stock as with no tick, and that a tick brings no further batch. Generated families check all of those at every tick.

**Freezing keeps every portion and its date, and moves only the spare ones of the row that you chose.**
- Proved: there are as many portions of each dish from each day as before. That row's portions with no box in the plan go to the freezer, and the rest of it stays in the fridge. The rest of the stock stays as it was, and so does all else that you've entered, such as pins and ticked jobs. The plan is then worked out again, so other jobs may change.
- Proved: a row can be frozen just when it's stock in the fridge, has a spare portion, has at least as many days in the freezer as in the fridge, and is within its fridge time today. Otherwise nothing changes, and nor does it if the row has changed since it was drawn.
- Proved: freezing never brings a last day forward. On any day, at least as many portions of the stock are good as would have been.
- Only tested: which rows show the button, the message's number and date, Undo, a double click, and that the portions left in the fridge keep their boxes.

The first rule's claims hold whatever is pinned, ticked or frozen, so every filled cell still gets one portion that's cooked in time and good.

It's also proved that the shopping list has the amounts that the week's uncooked batches need, each scaled to its size and rounded up to a hundredth. A batch takes its dish's time once for each usual batch or part of one, and a session's minutes are those of its jobs, ticked or not, and its packing. Its limit is its own, or else Family's. The count of boxes, the warnings and the list's ticks are only tested. So is the rest of the choice of session, which is a rule of thumb, and may not be the best one.

It's proved that the code that reads copies and saved data turns down any that was saved after 2999, and that the "Child N" chosen for a new child isn't already taken. It's only tested that the page uses that code, and that N is the lowest free number.

It's proved that, Undo and Redo aside, the page removes a child or a dish, or starts afresh, only after a yes to a question. The proof doesn't cover the question's words. Starting afresh needs none if the sample is untouched, and telling that is only tested. So are the questions before a copy replaces everything and before Escape discards a form.

The claims about keeping times all go by one definition, `is_good_on`. To check that too, generated families live through two weeks, changing their menus, dishes and minutes, pinning and ticking jobs, and adding, eating, freezing and throwing out portions. A parent who counts the days for themselves does each job as they tick it or as its session ends, and must find the very portion that each cell shows, still good. After each step, the stock must have the same dishes, dates and places as their house, and each batch that they pinned must have been cooked once by the end of its session.

## What it decides

The brief doesn't give these.

- **The page assumes that you followed the plan.** A morning ends at noon, and an evening at midnight. What a session cooked then becomes stock, whether or not you ticked it, its boxes are locked, and Undo starts over. If you didn't cook something, take it out under Portions.
- **Keeping times count from the day of cooking,** so 0 days means that morning only. The two times aren't added together, even for a portion that's frozen later. A frozen one thaws overnight in the fridge, or else takes 2 minutes to defrost in the morning. The portions that go off first are used first, and of those, any that have been thawed.
- **The page's own batches are whole,** and it adds one only for a box that nothing else can safely fill without changing a ticked card. Spare portions go wherever they last longer. They count as waste in the week that they don't outlast, and stay on show until you say they're gone.
- **Freeze moves all of a fridge row's spare portions to the freezer,** as a row of their own. A spare portion has no box in any week. They keep the day that they were made, and from then on they're frozen stock like any other. It takes no minutes and is one step to undo. The page never does it by itself.
- **Three kinds of fridge row have no Freeze button,** even with spare portions. One is a dish marked unsuitable for freezing. Another is a dish with fewer days in the freezer than in the fridge. The third is past its fridge time, since freezing would let it be packed after it had gone off. It can be frozen until midnight on its last day, which with 0 days is the day that it was made.
- **An empty cell offers a spare portion whose last day is at most seven days after the cell's,** even if it counts as stored this week. Those that go off first get the earliest cells. A suggestion has to cut the waste with no further batch, whether it's taken alone or with the others. One that saves next week's waste mustn't add to this week's.
- **The page cooks on Sunday, a weekday evening or the morning itself,** in the box's own week. It keeps out of sessions with 0 minutes, unless all of those that could safely fill the box have 0. After that it keeps long jobs out of the morning, then looks for the fewest batches, and then for the least overtime.
- **A session can have its own minutes,** from 0 to 720, for that date alone. They stay when Family's change. Thawing and packing stay where they are, even with 0.
- **Moving or sizing a job pins its session and its portions.** It can move to any session of its week that hasn't ended and that safely reaches its earliest box, or to any of them if it has no box, however few minutes that has. It can have 1 to 99 portions. Each ingredient is scaled and rounded up to a hundredth, and it takes the dish's time once for each usual batch, or part of one.
- **A pinned batch is cooked whatever else changes,** even with no box, until it's unpinned. It isn't tied to a box, so what goes off first is still used first. Two jobs for one dish in one session stay separate.
- **A job can be ticked as made** in the current session, or in Sunday prep all that Sunday. Its portions become stock at once, dated today, frozen where the job said to freeze and otherwise in the fridge. It stays on its card as it was, with its minutes, until the session ends. Only Undo takes a tick back, and after that you correct the stock under Portions.
- **A tick keeps the rest of its card,** even in a session that's over its time. The card's other cooking jobs become pinned, and say so, and one Undo takes it all back. If planning again would still change what the card says of a dish, that dish's boxes are held until the session ends. Those that had a portion from the stock or the card keep it, even if another would go off first, and the others are left to a later session. Later cards may change.
- **Removing a dish removes its pins and ticked jobs.** Starting afresh removes them all, and the sessions' own minutes.
- **Exclusions match text, and err toward too much.** "egg" catches "Eggs" and "Mayonnaise (egg)", and also "eggplant". Gaps, punctuation and the usual plurals make no difference, so "soy beans" catches "Soybean". Family lists what each exclusion rules out. A list such as 卵・乳 is parted at its commas, dots (・), semicolons and slashes, and at its spaces where it has no Latin letters. A dish with no ingredients is never suggested for a child with exclusions, but can be typed. A cell that a later change makes unsuitable is marked in red until you empty it.
- **A changed dish also counts as its former recipes,** with the names and ingredients that it had at each change, while any portion that was in stock then remains. That goes wherever exclusions count, Family and its marks included, and for the whole dish, so a new batch waits for the old portions to go. Saving says so when that alone keeps the dish from a child. Shopping uses the new recipe at once. If a former recipe had no ingredients, the dish isn't suggested for a child with exclusions meanwhile, but can be typed.
- **A name that's caught can be marked as fine.** Under each exclusion, Family lists the names that it catches, an ingredient's or a dish's own. A mark is for that child, that exclusion and that whole name, whatever its case, width, kana, accents or extra spaces, so Eggplant doesn't cover "Fried eggplant". Every other name and exclusion still counts. The exclusion itself can't be marked, in the plural or by another of its allergen's names, so Eggs and 卵 can't be for egg, but Cheese can be for milk. Nothing starts marked. A mark stays on the list even if no dish has its name any more, and is forgotten when its exclusion is removed.
- **Ten allergens are known in English and Japanese:** egg, milk, wheat, shrimp, crab, buckwheat, peanut, walnut, sesame and soy. Excluding one of these four, by any of its names, also rules out the foods after it:
  - egg: mayonnaise, マヨネーズ
  - milk: cheese, butter, yogurt, cream, チーズ, バター, ヨーグルト, クリーム
  - wheat: flour, panko, bread, udon, pasta, soy sauce, 薄力粉, パン粉, 食パン, うどん, パスタ, しょうゆ, 醤油
  - soy: tofu, miso, edamame, natto, とうふ, 豆腐, みそ, 味噌, えだまめ, 枝豆, 納豆, 豆乳, しょうゆ, 醤油

  It works one way, so cheese doesn't rule out milk. Any other food goes only by how it's written: wheat misses spaghetti, and しょうが misses Ginger.
- **A copy dated after the year 2999 is turned down** like any other bad file, and saved data with such a date counts as unreadable. That's the day that it was saved on. The same goes for January 1 and 2 of the year 0, whose week begins before the calendar does.
- **A new child is named "Child N",** with the lowest number that nobody has, in any case or width.
- **School days are Monday to Friday.** For a holiday, choose "No box this day" in a box's menu.

## Limits

- **A job that you neither pin nor tick can change.** The page takes the plan as it stands at noon or midnight for what was cooked. If you cook on Sunday afternoon and change the menu that night without ticking, a batch that you made may drop out of the stock. Later jobs can also change with no edit, so a printout can go stale.
- **Portions that join the stock after a recipe is changed go by the new recipe,** whenever they were made. So tick what you've cooked, and add your leftovers, before you change it. If old and new portions have the same date, the page can't tell which you pack.
- **It doesn't recover from a clock that was set ahead.** One change made on that wrong date locks every box before it, until you open a copy or start afresh.
- **"eggs and milk" is one exclusion,** and rules out neither. Family warns that it isn't named in any dish. Type "eggs, milk".

## The code

In site/src, rules/ has the planning, with no vars or views, and planner.stet is the place to start. state.stet holds what's saved, and views/ draws it.

The page uses Stet's look, data_table, undo, uploads and icons, and its combobox, dialog, menus, shortcuts, tabs, toasts and tooltips. It leaves out data_table's `grid`, and takes only its rules for moving among cells. That grid opens an editor after a key is pressed, and its guide says that it hasn't been tried with an input method. Here each compartment is always a real field, so Japanese can be composed in it, and the cells are grouped as boxes and not as rows.
