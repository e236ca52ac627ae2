# Hearsay Across the Salt

Sail a wagon over salt flats using only travelers' reports, where three people agreeing may all be repeating the same mistaken stranger. You have six legs to go, and eight days to get the medicine across.

At each camp, spend four hours **asking** about the crust, the wind and the wells ahead, asking a speaker **"Says who?"**, or mending the wagon. **Doubt** any witness, and Ilse, your navigator, leaves it out of her count. Then **sail**. At the end, a journal sets the rumored map beside the true one, and shows where every story began.

A crossing's number settles its terrain, its travelers and their talk, so a friend can try the same one. Your place is saved in the browser.

    stet run --watch                  # serves the page, and needs Node 22.15 or later
    stet prove --thorough             # proves the claims
    stet test --thorough --scripts    # runs the tests, some of them in Chromium
    stet release                      # writes the site to site/dist

It's HTML and SVG, written in Stet. Stet's pages are experimental, and this one has only been tried in Chromium.

## The rules that it keeps

The proofs are about the code in site/src/rules, and about calls that return. They don't say that nothing panics.

### Every report leads back to one sighting or one lie by a named traveler

- **Proved** (rumors.stet): following any report back always ends, at exactly one sighting or lie, which says the same thing about the same place. A report can't be built without a named teller.
- **Only tested:** a lie is false and profits its teller, a close look since the storm is right, and a speaker's answer names just the people that the notebook learns of.

### The navigator counts reports with a shared known source as one witness

- **Proved** (notebook.stet): reports that are known to have passed through the same telling have one source, and stories that began apart never do. Every report that you heard is under its source's witness, no source has two witnesses, and no witness is made up.
- **Proved** (navigator.stet): a witness that you don't doubt adds exactly one to its side, however many voices it has. Ilse recommends a leg out of your camp that has the least risk by her own formula.
- **Only tested:** that "Says who?" uncovers the right links, that her formula is fed those counts and weighs them sensibly, and that her advice gives away nothing about the terrain.

### The real terrain never changes to suit your choice

- **Proved** (journey.stet): no move, or run of moves, changes the terrain or anyone's report. Each leg in the log met what the terrain held, and what it did to the wagon came from that terrain alone. A move that's refused changes nothing.
- **Only tested:** a number always gives the same world, every camp has a leg with firm crust and a fair wind, and every crossing can be made in time.

### The rest

It's also proved that firm crust never harms the wagon, that a dry well gives no water, and that a leg which leaves no water or no timbers ends the crossing. The exact costs of a leg, saving, and all that the page draws and says are only tested. One test plays 150 crossings in three ways, to check that asking beats not asking, and that checking sources beats counting voices.

## What was decided where the brief is silent

- Travelers repeat stories faithfully. Every error comes from the source: a mirage, a sighting from before the storm, or a lie.
- A liar claims a close look, so tracing shows a motive but never a confession.
- A speaker can only trace a story as far as they were told. Pieces of a trail from different speakers join up.
- A report that you haven't traced counts as a witness of its own. Ilse doesn't weigh age, distance or motive, since that's your job. Of equal legs, she picks the most northerly.
- Doubting one voice doubts all the voices that turn out to share its source.
- Each evening's loudest argument is overheard for nothing. Unspent time isn't carried over.
- The rumored map is Ilse's count, even where the crew later saw better. Her map in camp is corrected by what they saw.
- A save is a crossing's number and its moves. So a change to how worlds are generated changes saved crossings too, and should come with a new storage key in game.stet.

## The code

In site/src, rules/ has the game with no page in it, game.stet has the saved state, words/ has the prose, art/ has the SVG, and screens/ puts them together.

It uses Stet's look, icons, dialog, tabs, data_table and zoomable. Three parts that might have fitted were left:

- tree_view, because a story's lineage is a small picture to take in at a glance, with nothing to open or select.
- avatar, because travelers have faces rather than initials.
- tooltips, because every control says what it does, and the maps have a key and SVG's own titles.
