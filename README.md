# Lunch Box Batch Grid

Plan a week of bento by typing dishes into a grid. The page works out when to cook each batch, what to freeze and thaw, which mornings are too full and which portions would be wasted, and it makes one shopping list. It has no server, and keeps everything in the browser.

It's written in Stet, whose pages are experimental. It has only been tried in Chromium.

## Using it

- **Week.** Type a few letters in a compartment, in English or Japanese, and press Enter. The arrows move, Delete clears and Ctrl+Z undoes. A yellow cell offers a portion that would be wasted. Each session's jobs are below the grid.
- **Shopping** has the ingredients of the week's batches that are still to be cooked.
- **Portions** shows what becomes of every batch. Add leftovers here, or take out what's been eaten.
- **Dishes** has each dish's batch size, preparation time, keeping times and ingredients. The sample's keeping times are examples, and not food safety advice.
- **Family** has the children, what each can't have, your time limits, and a copy of your data to save.

To run it, with Node 22.15 or later:

    stet run --watch                   # serves it at http://127.0.0.1:8080
    stet prove --thorough
    stet test --thorough --scripts     # some of the tests need Chromium
    stet release                       # writes the site to site/dist

## The rules that it keeps

The proofs are about the code in site/src/rules. Nothing that's drawn is proved, so page tests read back the cells, jobs, totals and lists.

**No portion is packed before it's cooked, or after its keeping time.**
- Proved: every cell that's still to be packed gets exactly one portion, of the dish that was typed there. It's cooked by that morning, and is within the fridge or freezer time that was entered. A thawed one is packed by the next day. No cooking is planned for a session that has gone.
- Only tested: that the list of jobs matches that plan, and reading the clock. Generated families follow the jobs for two weeks, changing their minds as they go, and must always find a good portion to pack.

**Every portion made is packed, stored or shown as waste.**
- Proved: the plan starts from all of the stock, and takes no more from a batch than it has. A batch's packed, stored and wasted portions add up to its size in its first week, and in each later week to what the week before stored. When a session ends, what's left of a batch is all that wasn't packed, with its date unchanged.
- Only tested: the use-by date of a spare portion, which decides between stored and wasted; which batches are carried over when a session ends; and the totals over all batches.

**Suggestions never include an ingredient excluded for that child, or freeze a dish marked unsuitable.**
- Proved: a suggestion is for an empty cell, and none of the child's exclusions is found in the dish's names or ingredients. It comes from the freezer only if the dish suits freezing. No plan packs a frozen portion of an unsuitable dish, or says to freeze one. The completion list marks just the dishes in which an exclusion is found, and putting one in a cell is refused.
- Only tested: finding an exclusion in a name, beyond an exact match, and that suggestions are made at all. Each is checked on every call, by planning with it, to cut the waste without another batch.

The choice of session, the minutes, the warnings and the shopping list are only tested. The choice is a rule of thumb, and may not be the best one.

## What it decides

The brief left these open.

- **The page assumes that you followed the plan.** A morning ends at noon, and an evening at midnight. What a session cooked then becomes stock, its boxes are locked, and Undo starts over. If you didn't cook something, take it out under Portions.
- **Keeping times count from the day of cooking,** so 0 days means that morning only. The two times aren't added together: a portion is frozen when it's made, or not at all. It thaws overnight in the fridge, or else takes 2 minutes to defrost in the morning.
- **Batches are whole.** Spare portions go wherever they last longer. They count as waste in the week that they don't outlast, and stay on show until you say they're gone.
- **Cooking is on Sunday, a weekday evening or the morning itself.** The planner keeps long jobs out of the morning, then looks for the fewest batches, and then for the least overtime.
- **Exclusions match text, and err toward too much.** "egg" catches "Eggs" and "Mayonnaise (egg)", and also "eggplant". The page doesn't know that plain "mayonnaise" has egg, or that 卵 means egg, so Family lists what each exclusion rules out. A dish with no ingredients is never suggested for a child with exclusions. A cell that a later change makes unsuitable is marked in red until you empty it.
- **School days are Monday to Friday.** For a holiday, choose "No box this day" in a box's menu.

## The code

In site/src, rules/ has the planning, with no vars or views, and planner.stet is the place to start. state.stet holds what's saved, and views/ draws it.

The page uses Stet's look, data_table, undo, uploads and icons, and its combobox, dialog, menus, shortcuts, tabs, toasts and tooltips. It leaves out data_table's `grid`, and takes only its rules for moving among cells. That grid opens an editor after a key is pressed, and its guide says that it hasn't been tried with an input method. Here each compartment is always a real field, so Japanese can be composed in it, and the cells are grouped as boxes and not as rows.
