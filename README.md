# Lunch Box Batch Grid

This page is for a parent who packs bento on school days. You type dishes into a grid of days and compartments, and it works out when to cook each batch, what to freeze and thaw, which mornings are too full and which portions would be wasted. It also makes one shopping list for the week.

It has no server, and keeps everything in your browser. It's written in Stet, whose pages are experimental, and it has only been tried in Chromium.

## Running it

You need Stet, and Node 22.15 or later.

    stet run --watch                   # serves it at http://127.0.0.1:8080
    stet prove --thorough              # proves the rules
    stet test --thorough --scripts     # runs the tests, some of which need Chromium
    stet release                       # writes the site to site/dist

## Planning a week

Your first visit shows a sample family. This example starts there, and works on any day.

1. Press "Start my own", which keeps the sample's dishes and gives you one child. Then press Week, which shows the first week whose Sunday is still open for cooking.
2. Type Karaage in Monday's Main, and press Enter. Do the same in Thursday's Main, and then type Broccoli in Monday's Side 1.
3. Look below the grid, where each *session* in the kitchen has a *card* that lists its *jobs*. Sunday prep has Karaage, "Make 6: chill 1, freeze 5", and Broccoli, "Make 4: chill 4". Wednesday evening thaws 1 Karaage.
4. Look above the grid. There are 10 portions: 3 to pack, 4 stored and 3 wasted. Tuesday's Side 1 is yellow and offers Broccoli, to save one of those three.
5. Press Shopping. It lists Broccoli 0.5, Ginger 10 g, Chicken thigh 350 g, Potato starch 4 tbsp and Soy sauce (wheat) 2 tbsp.

A few letters of a dish's name are enough, in English or Japanese. The arrows move between cells, Backspace or Delete clears one, and Ctrl+Z undoes.

There are three more screens. Portions shows what becomes of every batch, and is where you correct the *stock*, which is what's already in the fridge and the freezer. Dishes has each dish's batch size, preparation time, keeping times and ingredients. Family has your children, what each can't have, your time limits, and a copy of your data to save or open.

The sample's keeping times are examples, and not food safety advice, so enter your own.

## Rules that must always hold

The proofs are about the code in site/src/rules, and cover the calls that return, so they don't rule out a panic. They go by what the page has recorded, which can differ from what's in your kitchen (see Limits). Except for the rule on asking first, they don't cover what's drawn, or the code that reads the clock, saves and undoes. Page tests cover those, by reading back the cells, jobs, totals and lists.

### No portion is packed before it's cooked, or after its keeping time

Keeping times count from the day of cooking, so 0 days means that morning only. The fridge and freezer times are never added together. A thawed portion is packed by the next day, or the same day if its dish has 0 days in the fridge.

**It's proved** that every cell still to be packed gets exactly one portion of its dish, cooked by that morning and within those times, whatever you've pinned, ticked or frozen. The cell is told the day that its portion is made, and whether it's fresh, chilled or frozen. Each new batch has a job to cook it, in a session that hasn't gone, and isn't thawed before that.

It's also proved that doing a session's jobs, as they stand when it ends, leaves the portions where the stock says they are. Each keeps its date and its place, unless it's thawed that night for the next day's box. A new batch's spare portions, which are those with no box in any week, go where they last longer.

**It's only tested** that the later sessions show the right number of portions to thaw.

These proofs share one definition of a good portion, `is_good_on`, so a test checks that too. Generated families live through two weeks, changing their menus, dishes, cards and stock. A parent who counts the days for themselves does each job, and must find the very portion that each cell shows, still good. After each step, the stock must match their house, and each batch that they pinned must be cooked once, in its session.

### Every portion made is packed, stored or shown as waste

A spare portion counts as stored if it will still be good on the next Monday. Otherwise it's waste in that week, and stays on show until you say that it's gone.

**It's proved** that the plan starts from all of the stock, and takes no more from a batch than it has. A batch's packed, stored and wasted portions add up to its size in its first week, and in each later week to what the week before stored. The totals add up in the same way, and spare portions are counted as above.

It's also proved that when a session ends, the stock is all that was there or was cooked, less what was packed, for each dish, date and place. The page catches up on the sessions that it missed, and skips only those with nothing to do. However long it's closed, the portions in stock and in past boxes never become fewer. Adding or eating portions changes the stock by just those, and throwing out removes just those that won't be good on the next school day. Changing a dish changes no portion's date or place, or how many there are.

**It's only tested** that the right week is taken as a batch's first.

### Suggestions never include an ingredient excluded for that child, or freeze an unsuitable dish

An exclusion rules out a dish if it's found in the dish's names or ingredients, unless you've marked that very name as fine. A dish that you've changed also counts as its former recipes, names included, for as long as any portion that was in stock at the change remains. That goes for the whole dish, even a new batch, and wherever exclusions count, including Family and its marks. If any of those recipes lists no ingredients, the dish isn't suggested for a child with exclusions, but you can type it.

**It's proved** that a suggestion keeps to those rules, and is for an empty cell that can still be filled. It comes from the freezer only if its dish suits freezing. No plan packs a frozen portion of an unsuitable dish, and no job says to freeze one.

It's also proved that an excluded dish is refused in a cell, and left out when you fill one box from another. A cell's list flags just the excluded dishes, and until you type, it shows only those that could be suggested and the one that's already there. If a later change makes a dish unsuitable, the warning lists just the unpacked cells that have it. No change to a recipe frees a dish that has portions in stock, for a child's box or for their suggestions. Those portions keep their former recipes as sessions end, and as they're frozen or thawed.

It's proved too that an exclusion is found in any name that contains it, once both have had their case, accents, width and kana evened out. A name that differs from the exclusion only in those ways can't be marked. Marking or unmarking a name changes no other mark, and changing a child's exclusions keeps the marks of just those that remain.

**It's only tested** that names are matched and marked as "Matching exclusions" says below, that they're evened out rightly, and that unrelated names don't match. It's also only tested that a former recipe stops counting once its portions are gone, what Family lists, and that suggestions and completions are offered at all.

### A batch that you pinned is cooked exactly once, in your session and at your size

Each cooking job has a menu to move it or size it, and either one *pins* both its session and its portions. It can have 1 to 99 portions. It can move to any other session of its week that hasn't ended and that safely reaches its earliest box, if it has one, however few minutes that session has.

A pinned batch is cooked whatever else changes, even with no box, until you unpin it. It isn't tied to a box, and two jobs for one dish in one session stay separate.

**It's proved** that the plan has one batch for each pin, with its dish, session and portions. Its session is never skipped, and when that ends, the batch joins the stock and just that session's pins go. A job can move to exactly the sessions above. Moving, sizing or unpinning it changes just its own pin. Changing the menu, a session's minutes or a dish leaves the pins and the ticked jobs alone, and removing a dish takes just its own.

**It's only tested** that starting afresh removes all the pins and ticked jobs, and the sessions' own minutes.

### A job that you tick is counted exactly once, and the rest of its card stays as it was

You can tick a job as made during its session, or at any time on Sunday for Sunday prep. Its portions become stock at once, dated today, frozen where the job said so and otherwise in the fridge. The job stays on its card as it was, with its minutes, until the session ends. Only Undo takes a tick back, in one step, and after that you correct the stock under Portions.

You may have done the rest of the card too, so a tick pins its other cooking jobs, and they say so. That happens even in a session that's over its time. If planning again would still change what the card says of a dish, that dish's boxes are held until the session ends. A box that had a portion from the stock or the card keeps it, even if another would go off first. Any other box is left to a later session, and passes over that day's spare portions. Later cards may change.

**It's proved** that a tick adds just that batch's portions to the stock, with that date and in those places, and removes its pin. It pins each of the card's other cooking jobs at its size, and other pins keep their sessions and sizes. It does nothing at any other time, or if the batch is no longer in the plan. A ticked job is kept until its session ends, and no longer.

**It's only tested** that the card shows the ticked job, and that its ingredients count as used. It's also only tested that no job joins the card, that its thawing and its numbers to pack, chill and freeze stay, that no further batch is needed, and that the session ends with the same stock as with no tick. The generated families check those four at every tick.

### Freezing keeps every portion and its date, and moves only the spare ones that you chose

Under Portions, Freeze moves all of a fridge row's spare portions to the freezer, as a row of their own. They keep the day that they were made, and are then frozen stock like any other. It takes no minutes and is one step to undo, and the page never does it by itself. The plan is then worked out again, so other jobs may change.

A row can't be frozen if its dish is unsuitable, or has fewer days in the freezer than in the fridge. Nor can it once it's past its fridge time, since it could then be packed after it had gone off. That time runs until midnight on its last day, which with 0 days is the day that it was made.

**It's proved** that Freeze works on any other row of stock in the fridge that has a spare portion, unless the row has changed since it was drawn, and otherwise does nothing. Just that row's spare portions move, and there are as many of each dish from each day as before. The rest of the stock stays as it was, and so does all else that you've entered. No last day comes forward, so on any day at least as many portions are good.

**It's only tested** that the portions left in the fridge keep their boxes, which rows show the button, what the message says, and that Undo and a double click work.

### Nothing is cleared away without asking

**It's proved** that, apart from Undo and Redo, the page removes a child or a dish, or starts afresh, only after you've said yes. Starting afresh needs no question if the sample is untouched.

**It's only tested** that the questions have the right words, and that the page can tell an untouched sample. It's also only tested that it asks before a copy replaces everything, and before Escape discards a form.

## Other rules

Unless a rule here says that it's proved, it's only tested.

### Sessions

School days are Monday to Friday. For a holiday, choose "No box this day" in a box's menu.

A morning ends at noon, and an evening at midnight. The page then assumes that you followed the plan, so what the session cooked becomes stock and its boxes are locked. If you didn't cook something, take it out under Portions.

A button on each card gives that date its own minutes, from 0 to 720, which stay when Family's change. Thawing and packing stay where they are, even with 0. A frozen portion thaws overnight in the fridge, or else takes 2 minutes to defrost in the morning.

It's proved that a batch takes its dish's time once for each usual batch or part of one. A session's minutes are those of its jobs, ticked or not, and its packing, and its limit is its own or else Family's. The count of boxes and the warnings are only tested.

### What's cooked, and when

The portions that go off first are used first, pinned or not, and of those, any that have been thawed. The page's own batches are whole. It's proved that it adds one only for a box that no stock, pinned batch or batch that it has already added has a good portion to spare for. The one exception is a box that a tick has left to a later session.

It cooks on Sunday, on a weekday evening or on the morning itself, in the box's own week. It's proved that it uses a session with 0 minutes only if the box's morning has 0, and so has each evening left in its week that could safely fill the box. After that it keeps long jobs out of the morning, then looks for the fewest batches, and then for the least overtime. That's a rule of thumb, and may not find the best session.

### Suggestions

An empty cell offers a spare portion whose last day is at most seven days after the cell's, even if it counts as stored this week. It's proved that the plan has that portion to spare, that it's cooked by the cell's morning and still good, and that its last day is that near. Those that go off first get the earliest cells.

A suggestion has to cut the waste with no further batch, whether you take it alone or with the others. One that saves next week's waste mustn't add to this week's. That's checked on every call, by planning with it.

### Matching exclusions

Exclusions match text, and err toward too much. "egg" catches "Eggs" and "Mayonnaise (egg)", and also "eggplant". Gaps, punctuation and the usual plurals make no difference, so "soy beans" catches "Soybean". A list such as 卵・乳 is parted at its commas, dots (・), semicolons and slashes, and at its spaces where it has no Latin letters.

Ten allergens are known in both English and Japanese: egg, milk, wheat, shrimp, crab, buckwheat, peanut, walnut, sesame and soy. Four of them, by any of their names, also rule out some foods. That works one way, so cheese doesn't rule out milk.

| Allergen | Foods that it also rules out |
|-|-|
| egg | mayonnaise, マヨネーズ |
| milk | cheese, butter, yogurt, cream, チーズ, バター, ヨーグルト, クリーム |
| wheat | flour, panko, bread, udon, pasta, soy sauce, 薄力粉, パン粉, 食パン, うどん, パスタ, しょうゆ, 醤油 |
| soy | tofu, miso, edamame, natto, とうふ, 豆腐, みそ, 味噌, えだまめ, 枝豆, 納豆, 豆乳, しょうゆ, 醤油 |

Under each exclusion, Family lists the dishes that it rules out and the names that it catches, and you can mark a name as fine. A mark is for that child, that exclusion and that whole name, whatever its case, width, kana, accents or extra spaces. So Eggplant doesn't cover "Fried eggplant". The exclusion itself can't be marked, even in the plural or by another of its allergen's names. So Eggs and 卵 can't be fine for egg, but Cheese can be for milk. Nothing starts marked, and a mark stays on the list until you unmark it or remove its exclusion, even if no dish has its name.

A cell that a later change makes unsuitable is marked in red until you empty it. When you save a dish, the page tells you if a former recipe alone still keeps it from a child.

### Shopping

It's proved that the list has the amounts that the week's uncooked batches need, each scaled to its batch's size and rounded up to a hundredth. It goes by a changed recipe at once. You can tick a line as bought, and copying the list leaves out the amounts that you've ticked.

### Undo

Undo keeps 100 steps. Ticking or unticking a line under Shopping is one of them, in order with your other changes. It starts over when a session ends, or when another tab saves a change.

### Saved data

Saved data and copies are checked as they're read. One that was saved after the year 2999 is turned down like any other bad file, or counts as unreadable if it's in the browser. The same goes for January 1 and 2 of the year 0, whose week begins before the calendar does. It's proved that the code that reads them turns those down, and only tested that the page uses that code.

### Smaller things

- Enter leaves a cell that you've just cleared empty, unless you've moved to a dish in its list.
- On a narrow screen, a button at the top of Week goes to the next session of the week on show.
- When you open Portions, "Made on" starts as yesterday before noon, and as today from noon on.
- A new child is named "Child N", with the lowest number that nobody has, in any case or width. It's proved that the name isn't taken.

## Limits

**The page's record can differ from your kitchen.**
- A job is recorded only when you tick it or its session ends, and a thaw can't be ticked. Until then, any change but a tick can alter or drop a job that you've done but not pinned. If you cook on Sunday afternoon and change the menu that night, a batch that you made may drop out of the stock.
- Later jobs can change with no edit, so a printout can go stale. A job that's pinned to a morning can lose its box overnight, and is then cooked with no box to use it.
- A box that has gone to school can be changed until noon, and the stock then goes by the change.
- Portions that join the stock after a recipe is changed go by the new recipe, whenever they were made. So record what you've cooked, and add your leftovers, before you change it. If old and new portions have the same date, the page can't tell which you pack.
- The page doesn't recover from a clock that was set ahead. One change on that wrong date locks every box before it, until you open a copy or start afresh.

**An exclusion can miss what you meant,** so check what Family says that it rules out.
- A food that isn't in the table above goes only by how it's written. Wheat misses spaghetti, and しょうが misses Ginger.
- "eggs and milk" is one exclusion, and rules out neither. Family warns that it isn't named in any dish. Type "eggs, milk".
- Backspace in an empty "can't have" field reopens the last exclusion. If you then type soy, milk becomes "milksoy", which rules out neither.

**Starting over, or moving to another browser, has two catches.**
- Shopping's ticks outlast "Start my own", and aren't in a copy.
- A copy that's opened midweek in a new browser shows the next week, so it can look empty. "Back to now" finds its boxes.

## The code

In site/src, state.stet holds what's saved, and views/ draws it. The planning is in rules/, which has no vars or views. These files there are the places to start.

| To learn | Read |
|-|-|
| what the plan is worked out from | household.stet, and its parts in household/ |
| how the menu becomes batches | planner.stet |
| how a batch leads back to its lot or its pin | source.stet |
| whether a child can have a dish | household/exclusions.stet |
| how a tick keeps its card | holds.stet |
| what happens when a session ends | rollover.stet |

A file's tests are beside it. Page tests that span several screens are in site/src, named by subject, as ticking.tests is, and the helpers for all page tests are in page_helpers/. Tests of what earlier builds saved go in rules/saved_data.tests. The spec functions, and models such as rules/parent.tests, repeat the code on purpose, so keep them apart from it.

The page uses Stet's look, data_table, undo, uploads and icons, and its combobox, dialog, menus, shortcuts, tabs, toasts and tooltips. It leaves out data_table's `grid`, and takes only its rules for moving among cells. That grid opens an editor after a key is pressed, and its guide says that it hasn't been tried with an input method. Here each compartment is always a real field, so Japanese can be composed in it, and the cells are grouped as boxes and not as rows.
