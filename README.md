# Hearsay Across the Salt

Sail a wagon over salt flats using only travelers' reports, where three people agreeing may all be repeating the same mistaken stranger. You have six legs to go, and eight days to get the medicine across.

At each camp, spend four hours **asking** about the crust, the wind and the wells ahead, asking a speaker **"Says who?"**, or mending the wagon. **Doubt** any witness, and Ilse, your navigator, leaves it out of her count. **Believe** one, and she steers by it. **Travelers** opens a book with everyone's record and how much of the talk you've traced to them, where you can **be wary** of those with a motive to lie. Then **sail**. At the end, a journal sets the rumored map beside the true one, and shows where every story began.

A crossing's number settles its terrain, its travelers and their talk, so a friend can try the same one. Your place is saved in the browser.

    stet run --watch                  # serves the page, and needs Node 22.15 or later
    stet prove --thorough             # proves the claims
    stet test --thorough --scripts    # runs the tests, and needs Chromium and Python 3.10 or later
    stet release                      # writes the site to site/dist

It's HTML and SVG, written in Stet. Stet's pages are experimental, and this one has only been tried in Chromium.

## The rules that it keeps

The proofs cover the game's rules, in site/src/rules, and one of Ilse's remarks. They don't say that the game never crashes or hangs. Several of the rules below also rely on these, which are **only tested**:

- **What the page draws and says.** crossings.tests compares the screens of eight whole crossings with the proved rules.
- **What wariness leaves out, and which trades have a motive.** on_paper.tests plays forty crossings, and compares every count, belief, record and "Heard" with a plain model after each move.
- **What a leg costs** in days, casks and timbers. The proofs don't say that a calm or soft crust adds a day.
- **That each speaker answers a question once, with one story.** A report that was heard twice would add 2 to "Heard", and a traveler with two stories about one thing would be two witnesses.

The words used here are explained under "Belief, the book and wariness" and "What was decided where the brief is silent".

### Every report leads back to one sighting or one lie by a named traveler

- **Proved** (rumors.stet): following any report back always ends, at exactly one sighting or lie, which says the same thing about the same place. A report can't be built without a named teller.
- **Proved** (hindsight.stet): the journal's stories hold just the reports that you heard, each under the sighting or lie that it began as. A story's author is whoever began it, and its verdict follows from the terrain and that beginning.
- **Proved** (gossip.stet, world.stet): in every numbered world, a close look since the storm is right, and a lie is false and profits its teller by the table of trades.
- **Only tested:** the ledger's totals, the pictures of who told whom, and that a speaker's answer names just the people that the notebook learns of.

### The navigator counts reports with a shared known source as one witness

- **Proved** (notebook.stet): reports that you've traced to the same person's telling of a story have one source, and stories that began apart never do. Each source is one witness, every report that you heard belongs to its source's witness, and no witness is made up.
- **Proved** (journey.stet, navigator.stet): at any camp, each side of Ilse's count is the number of different known sources that say so, and aren't doubted or left out by wariness. Her pick takes nothing else from the witnesses, except what a believed one says.
- **Proved** (maps.stet): the rumored map has just the topics that were asked about or overheard, and shows each as her count has it.
- **Only tested:** that she weighs crust, wind and wells sensibly.

### Ilse minds whether a leg would be the end of us, and warns if it would make us late

She gives each leg a *risk*, for trouble of any kind, and a *danger*, which is the chance that it leaves the crew wrecked or parched. Arriving late doesn't count as a danger, so it never changes her pick. The promise *can be kept* while the days gone, plus one for each leg left, are 8 or fewer.

- **Proved** (navigator.stet, journey.stet): she always has a pick, and her figure for its danger is never more than 5 points above another leg's out of that camp. Of the legs that are that safe, it has the least risk, and is the most northerly of equals. The log keeps that same pick.
- **Proved** (journey.stet): she warns of the end of us just when her pick would leave the crew wrecked or parched if it went as she expects. She warns of being late just when the promise can be kept now, and that leg would break it without leaving them wrecked or parched. She expects what you believe, or else what most of her witnesses say, or else the best.
- **Proved** (wagon.stet): given the days that a leg takes, just which crust and well would leave the crew wrecked or parched, for any casks and timbers. Her warning goes by that rule. A promise that can't be kept stays lost, a leg with firm crust and a fair wind that the crew survives never loses it, and at a harbor it has been kept just when the arrival is in time.
- **Only tested:** that her figure for danger really is the chance of being wrecked or parched, and so that her pick is a safe one. The figure is compared with a formula worked out by hand, for every number of casks and timbers and a sample of counts. Also when she calls her pick a toss-up, and that the page shows her pick and her warning after each kind of move.

### Ilse blames the witnesses only when they misled her

- **Proved** (story.stet): she never makes her remark "I can count them. I can't make them right." unless a crust, wind or well that the leg showed was bad, and she had counted more witnesses for good than for bad.
- **Only tested:** when she does make it, that her other remarks don't blame them, and that the page gives her the leg that was just sailed and her own witnesses.

### A topic has at most one believed witness, and it's never a doubted one

- **Proved** (journey.stet): that holds after any run of moves, and wariness never leaves that witness out. A belief lasts until it's replaced or taken back, or its witness is doubted or joined to one that is.
- **Proved** (journey.stet, maps.stet): in a leg's risk, the chance of trouble is 5 percent for what you believe to be good, and 95 for what you believe to be bad. Her map in camp has what was seen, or else what's believed, or else her count. The journal is given just the topics on trust, with what was believed of each.
- **Only tested:** the danger of a leg that's on trust, and how many beliefs the journal calls right.

### A later evening never changes an earlier one

- **Proved** (bygones.stet): neither sailing nor any later move changes the count or the belief on one of that evening's topics, or a pick that's in the log.

### The book keeps a fair record

- **Proved** (book.stet): it lists just those who have sat at the crew's fires or are on the known part of a trail, once each and alphabetically. Each figure of a record is the number of that traveler's own stories that were traced to their beginning, are about a place that was seen, and turned out that way. A traveler has a lie on record just when one of theirs has been exposed.
- **Proved** (book.stet): a traveler's "Heard" is the number of reports heard that began with them, and whose every step has been traced. So it takes nothing from doubt, belief, wariness or what was seen, and never includes a report that they only passed on. Everyone to whom a report has been traced is in the book. A traveler is chosen for the line above the list just when their figure is at least 3 and above all the others. "Heard" changes no record, and none of Ilse's counts, picks or warnings.
- **Only tested:** that the liar's mark is drawn beside what a caught liar says, and that the page shows each "Heard" and the line, whose words are checked against where the stories really began.

### The real terrain never changes to suit your choice

- **Proved** (journey.stet): no move, or run of moves, changes the terrain or anyone's report. Each leg in the log met what the terrain held, and what it did to the wagon came from that terrain alone. The true map has every leg and every well that can be asked about, and agrees with the terrain (maps.stet, chart.stet).
- **Proved** (terrain.stet): whenever a terrain is generated, every camp gets a leg with firm crust and a fair wind.
- **Only tested** (editions.tests): a number gives the world that it gave in the first version, by fingerprints of 202 worlds, and moves do what they did then, in 60 of those. A page test opens a save from the first version.
- **Checked as each world is made:** it can be crossed in time. The search that decides this, and gives the journal its fastest route, is only tested, against trying every route.

### The page tells only what the crew could know

That holds until the journal, which hides nothing. The proofs leave out what's let on by which topic is overheard.

- **Proved** (secrets.stet): take two worlds that number their reports alike. If the crew has done, heard and seen the same in both, they get the same counts, pick, warning, map in camp and accusations of lying. It makes no difference what the unseen terrain holds, where an untraced story began, or whether a close look was really a lie. If they've also sat with the same people, their books have the same entries, "Heard" included, and the line names the same traveler.
- **Proved** (journey.stet): a report is exposed as a lie just when it was traced to a claim of a close look, and the crew has seen that place to be otherwise. In a numbered world, it then really was a lie. The game doesn't reach the journal until the crossing has ended.
- **Checked by the compiler** (app.stet): no screen but the journal calls the function that finds a story's true beginning, and none calls the one that gives a fire's answers, except by playing moves. Outside the journal, the terrain is read only to make the world, to play a move, to expose a lie, for the map in camp and for the reckoning after a leg.
- **Only tested:** that the order of the witnesses and the wording give nothing away, that the reckoning keeps to what was seen, and that no screen shows an unheard report or an untraced beginning, which it could read straight from the world. secrets.tests repeats twelve crossings, move by move, in worlds that differ in what the crew doesn't know.

### A move changes only what it's for

It's **proved** (journey.stet) that a refused move changes nothing, and that an allowed one costs its time, does what this table says, and changes nothing else. The crew can always sail any leg out of camp, and go on after it.

| Move | All that it does |
|-|-|
| Ask | Adds the topic, and reports about it by people at this fire |
| Says who? | Traces a report that you heard, just as far back as its history was passed on, and ends a belief that this joins to a doubt |
| Doubt | Doubts all of one witness's voices, which ends any belief in it, or lifts that doubt, and no other witness's |
| Believe | Makes one witness the believed one on its topic and lifts its doubt, or ends the belief in it |
| Be wary | Turns wariness of one traveler on or off, for this evening and the later ones |
| Mend | Adds one timber |
| Sail | Takes the wagon over the leg, logs it and begins its story |
| Go on | Opens the journal, or else a full evening with one of its topics overheard |

It's also **proved** that everyone at the fire who has a report answers (world.stet), and that asking, tracing and mending take time. While there's enough, the crew can ask anything new about the legs ahead, trace any of tonight's untraced reports, and mend any damage. At any hour in camp, they can doubt or believe tonight's voices, and be wary of just those in the book who have a motive. The exact minutes are **only tested**.

### The rest

It's also proved that firm crust never harms the wagon, that a dry well gives no water, and that a leg which leaves no water or no timbers ends the crossing. Nothing else loses it, and an arrival is late just when it's past the promised day. The journal's list of mistakes, which its maps ring, is proved to have just the topics where Ilse's count was the opposite of the truth. Saving, tabs, the layout from 320 px up, and the way out of a zoomed map are only tested. A crossing's number is checked when it's typed or loaded, and each saved move as it's replayed. One test plays 150 crossings in three ways, to check that asking beats not asking, and that checking sources beats counting voices.

High contrast is only tested too, by test/high_contrast.py, since a page test can't force colors. In Chromium's light and dark themes, it goes through each kind of screen in no. 4. Every line of text needs a contrast of 4.5 with what's behind it, and every pressed button a contrast of 3 with the others.

## Belief, the book and wariness

- **Believing** one of tonight's witnesses is free, and takes its topic *on trust*. Ilse's chance of trouble is then 5 percent if the witness says good, and 95 if bad. Her warning and her map in camp take it as believed. Her count, and so the rumored map, still has the other witnesses.
- A topic has at most one believed witness, and it's never a doubted one. Believing a witness lifts its doubt. Doubting it ends the belief, and so does a trace that joins it to a doubted witness. A doubt or a belief that has been displaced doesn't come back.
- **The book** lists everyone who has sat at one of the crew's fires, or been named in an answer. A story goes on the record of whoever began it, once it has been traced to them and the place has been seen. The book and its marks tell only what the crew could know.
- **"Heard"** in the book is how many of this crossing's reports have been traced to a sighting or a lie of that traveler's. Each voice is a report, and tonight's count too, whether or not the place has been seen. A voice needn't be asked itself, if others' answers give its whole trail. One whose trail is untraced or stops short counts for nobody, so a report adds to one figure at most, and never to that of someone who only passed it on. Doubt, belief and wariness make no difference to the figure, and it changes no record, count, pick or warning.
- **A line above the list** names the traveler whose "Heard" is at least 3 and higher than everyone else's, if there is one. It says that it goes by the talk you've traced. Counting the rest would answer "Says who?" for nothing, so the book's figure can be lower than the journal's "Heard", and its line can name someone other than the journal's first.
- **A caught liar** is marked in the book and beside all that they say. That changes no count.
- **Being wary** of a traveler leaves out of the count each witness whose known source they are, and which says what profits their trade, unless it's believed. It never sets or clears a doubt. It lasts until it's turned off, and an evening keeps the wariness that it had when the crew sailed.
- Nothing that's done on a later evening changes an earlier evening's count, belief or pick.

## What was decided where the brief is silent

- Travelers repeat stories faithfully. Every error comes from the source: a mirage, a sighting from before the storm, or a lie.
- A liar claims a close look, so tracing shows a motive but never a confession.
- A speaker can only trace a story as far as they were told. Pieces of a trail from different speakers join up.
- A report that you haven't traced counts as a witness of its own. Ilse doesn't weigh age, distance or motive by herself, since that's your job.
- Ilse's chance of trouble for a crust, wind or well that isn't on trust is 100 × (bad + 1) / (good + bad + 2) percent, rounded down. A leg's *risk* is a weighted sum of those chances. Its *danger* is the chance that it ends the crossing wrecked or parched, given tonight's casks and timbers, with those chances taken as independent. That's in whole percent, rounded down once, and isn't shown. Arriving late isn't a danger, and nor is reaching a harbor on the last cask.
- She sets aside each leg whose danger is more than 5 points above the least. Of the rest, she picks the least risk, and the most northerly of equals. It's "a toss-up" only if another of the rest has the same risk.
- So she may pick a leg that her own count says would end the crossing, but only if no other is clearly safer, and then she ends her advice with a warning in bold. For that, what's on trust is as believed, whatever else she counts bad is bad, and the rest is good, even if it's split or has no witness. Her warning of being late, also in bold, expects the same, and she never gives both.
- Doubting one voice doubts all the voices that turn out to share its source.
- Each evening's loudest argument is overheard for nothing. That's the most disputed topic, since a crew would hear which argument is loudest. It lets on that no other topic at the fire is more disputed, and the proofs of what the crew could know leave that out.
- Unspent time isn't carried over.
- The rumored map is Ilse's count, even where the crew later saw better. Her map in camp is corrected by what they saw.
- The journal marks a topic that was on trust with a diamond, on the rumored map and on its evening's page. It scores every belief that the crew sailed with, even about a leg that they didn't take.
- Ilse's remark after a leg goes by her count, so she never blames you for a belief that was wrong. When her own pick meets soft crust or a calm, and doesn't leave the crew parched, she blames the witnesses if anything that the leg showed was bad and her count had it good. Otherwise she says that she knew of nothing better.
- A caught liar's mark is a mask, with the words "known liar" where there's room. It's in the book, on their answers and their speech bubbles, in the reckoning after a leg, in the pictures of who told whom, and on their stories in the journal. It's there even when they only repeat a story.
- A witness that's both doubted and left out by wariness is numbered with the doubted ones, and its card shows both.
- After a leg the book has no switches, and the journal has its ledger in place of the book.
- In a window of 640 px or less, the map is given a quarter turn, so that the wagon sails down the page and north is to the right. Its names are then at least 11 px.
- In such a window, the names and the bubbles round the fire are drawn larger, so that they're at least 11 px too, and a liar's mask sits on top of its bubble. At 480 px or less, the picture leaves out the parked wagon to make room.
- A zoomed map takes every swipe, so its buttons then stay at the foot of the screen for as long as the map reaches below it. "Show all" gives the swipes back to the page.
- In a window of 768 px or less, each traveler in the book has a card, with the four figures side by side.
- With forced colors, a pressed button is filled with the theme's highlight, and the pictures of who told whom take the theme's ink. The maps and the scenes keep their own colors.
- The quickest route isn't drawn when you matched it, since the journal doesn't name it then.
- A save is a crossing's number and its moves. So Ilse's earlier picks are worked out by today's rule, and a change to how worlds are generated changes saved crossings too, and should come with a new storage key in game.stet. editions.tests is there to notice such a change. Worlds are made only from the random calls that Stet promises to keep between releases (dice.stet).
- Tabs share one crossing. If a tab has missed anything that another did, its next move, start or end of a crossing is dropped, and it catches up. Giving up is dropped too if another tab played on while the question was open.

## The code

In site/src, rules/ has the game with no page in it, game.stet has the saved state, words/ has the prose, art/ has the SVG, and screens/ puts them together.

It uses Stet's look, icons, dialog, tabs, data_table and zoomable. Three parts that might have fitted were left:

- tree_view, because a story's lineage is a small picture to take in at a glance, with nothing to open or select.
- avatar, because travelers have faces rather than initials.
- tooltips, because every control says what it does, and the maps have a key and SVG's own titles.
