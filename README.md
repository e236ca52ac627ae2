# Hearsay Across the Salt

This is a game for people who like deciding whom to believe. You sail a wagon of medicine over salt flats using only travelers' reports, where three people who agree may all be repeating the same mistaken stranger. At each camp you spend a short evening asking about the way ahead, or asking where a speaker heard something. Then you choose a leg and live with it. At the end, a journal sets the rumored map beside the true one, and shows where every story began.

## Running it

The game is a web page of HTML and SVG, written in Stet. Stet's pages are experimental, and this one has only been tried in Chromium.

    stet run --watch                  # serves the page, and needs Node 22.15 or later
    stet prove --thorough             # proves the claims
    stet test --thorough --scripts    # runs the tests, and needs Chromium and Python 3.10 or later
    stet release                      # writes the site to site/dist

### A first evening

1. Open the page, type 58 as the crossing's number, and press **Set out**.
2. Five travelers are arguing about the well at Gull Stones. Mirren, Quill and Brida say that it's sweet, and two others say that it's dry. So Ilse, your navigator, picks Gull Stones.
3. Press **Says who?** beside Brida. She had it from Mirren, who had it from Quill, who had it from Sefu. The three voices are one story, and it began with an inn tout, who is paid for each wagon that comes for the water.
4. Ilse now counts one for sweet and two for dry, and her pick moves to Widow's Cairn.
5. Press **Sail** beside Widow's Cairn. You have a fine run, and there are five legs to go.

## The rules

### The crossing

- A crossing has a number from 1 to 99999, which settles its terrain, its travelers and all that they say, so a friend can try the same one. Nothing that you do changes any of those.
- It's six legs to a harbor. Each leg has firm or soft crust and a fair or dead wind, and each camp on the way has a sweet or dry well. Firm, fair and sweet are *good*, and the others are *bad*. Every camp has a *clear* leg, with firm crust and a fair wind, and every crossing can be made in time.
- A leg takes a day. A dead wind adds another, and so does soft crust, which also breaks two of the wagon's four timbers. The crew drinks one of its five casks a day, and a sweet well refills two.
- The crew is *wrecked* if a leg leaves no timbers, and *parched* if it leaves no water, though the last cask is enough to reach a harbor or a sweet well. Nothing else loses the crossing.
- You have promised the medicine in eight days, and an arrival after that is late. The promise *can be kept* while the days gone, plus one for each leg left, are 8 or fewer.

### What travelers say

- A *topic* is one crust, wind or well, and a *report*, or a voice, is what one traveler says about it. Everyone at the fire who has a report answers when you ask, once and with one story.
- Every report leads back to one sighting or one lie by a named traveler. Travelers repeat stories faithfully, so every error comes from the beginning, as a mirage, a sighting from before the storm, or a lie.
- A close look since the storm is right. A lie is false, and profits its teller's trade. A trade that can profit has a *motive*, and "How to play" lists them.
- A liar claims a close look, so tracing a story shows a motive but never a confession.

### Witnesses

- A report's *source* is the earliest telling that you've traced it to. All the reports with one source are one *witness*, so a report that you haven't traced is a witness of its own, and stories that began apart are never joined.
- Ilse's *count* of a topic is how many witnesses call it good, and how many call it bad. She doesn't weigh age, distance or motive, since that's your job.
- She leaves out a witness that you *doubt*. Doubting one voice doubts all the voices that turn out to share its source.
- She also leaves out a witness whose source is a traveler of whom you're *wary*, if it says what profits their trade and you don't believe it. Wariness never sets or clears a doubt. A witness that's left out both ways is numbered with the doubted ones, and its card shows both.
- If you *believe* a witness, its topic is *on trust*, and Ilse steers by that witness. Her count still has the others.
- A topic has at most one believed witness, and it's never a doubted one. Believing a witness lifts its doubt. A belief lasts until it's replaced or taken back, or its witness is doubted or is joined by a trace to one that is. A doubt or a belief that has been displaced doesn't come back.

### An evening

An evening has four hours, and unspent time isn't carried over. It begins with the fire's loudest argument, which is its most disputed topic, overheard for nothing. Every move but the last in this table is made in camp, and needs its time to be left. A move that's allowed takes that time, does what the table says, and changes nothing else. One that's refused changes nothing.

| Move | Time | When it's allowed | What it does |
|-|-|-|-|
| Ask | 30 min | The topic is on a leg out of camp, and is new. | It adds the topic, and this fire's reports about it. |
| Says who? | 15 min | The report was heard tonight, and isn't traced. | It traces the report just as far back as the speaker was told. Pieces of a trail from different speakers join up. |
| Doubt | Free | The witness was heard tonight. | It doubts that witness, or lifts the doubt. |
| Believe | Free | The witness was heard tonight. | It believes that witness, or takes the belief back. |
| Be wary | Free | The traveler has a motive, and is in the book (below). | It turns wariness of them on or off, for this evening and the later ones. |
| Mend | 90 min | A timber is broken. | It adds one timber. |
| Sail | Free | The leg leads out of camp. | It takes the wagon over the leg, logs it with Ilse's pick, and begins its story, with a *reckoning* of who told you true. |
| Go on | Free | A leg has just been sailed. | It opens the journal if the crossing has ended, or else the next evening. |

Once you've sailed, nothing changes that evening's counts, beliefs, wariness or pick.

### Ilse's advice

- Her chance of trouble for a topic is 100 × (bad + 1) / (good + bad + 2) percent, rounded down. If it's on trust, the chance is 5 percent when the witness says good, and 95 when it says bad.
- A leg's *risk* is a weighted sum of those chances. Its *danger* is the chance that it leaves the crew wrecked or parched, given tonight's casks and timbers, with the chances taken as independent. That's in whole percent, rounded down once, and isn't shown. Arriving late isn't a danger, so it never changes her pick.
- She always has a pick. She sets aside each leg whose danger is more than 5 points above the least, and of the rest she picks the least risk, and the most northerly of equals. She calls it "a toss-up" only if another of the rest has the same risk.
- She *expects* what's on trust to be as you believe, whatever else she counts bad to be bad, and the rest to be good, even if it's split or has no witness.
- If her pick would leave the crew wrecked or parched when it goes as she expects, she ends her advice with a warning in bold. If it would only break a promise that can still be kept, she warns of being late instead. She never gives both.
- Her map in camp shows what the crew has seen, or else what you believe, or else her count.
- Her remark after a leg goes by her count, so she never blames you for a belief that was wrong. When her own pick meets soft crust or a dead wind, and doesn't leave the crew parched, she blames the witnesses if anything that the leg showed was bad and her count had it good. Otherwise she says that she knew of nothing better.

### The book of travelers

- **Travelers** opens a book of everyone who has sat at one of the crew's fires or been named in an answer, once each and alphabetically. Its switches for wariness are there only in camp, and the journal has a *ledger* of who really began the stories in place of the book.
- A story goes on the *record* of whoever began it, as right, honestly wrong or a lie, once it has been traced to them and the place has been seen.
- A traveler's *Heard* is how many of this crossing's reports have been traced, step by step, to a sighting or a lie of theirs. Tonight's count too, whether or not the place has been seen, and a voice needn't be asked itself if others' answers give its whole trail. A trail that's untraced or stops short counts for nobody, so a report adds to one figure at most, and never to that of someone who only passed it on. Doubt, belief and wariness make no difference to the figure, and it changes no record, count, pick or warning.
- A line above the list names the traveler whose Heard is at least 3 and higher than everyone else's, if there is one. It says that it goes by the talk you've traced. Counting the rest would answer "Says who?" for nothing, so the book's figure can be lower than the journal's Heard, and its line can name someone other than the journal's first.
- A lie is *exposed* when a report has been traced to a claim of a close look, and the crew has seen the place to be otherwise. Whoever made that claim is then a *caught liar*, which changes no count.
- A caught liar is marked by a mask, with the words "known liar" where there's room, even when they only repeat a story. It's in the book, on their answers and speech bubbles, in the reckoning after a leg, in the pictures of who told whom, and on their stories in the journal.

### The journal

- Until the crossing has ended, the page tells only what the crew could know. The overheard argument does let on that no other topic at the fire is more disputed, since a crew would hear which is loudest.
- The journal hides nothing. It has each report that you heard under the sighting or lie that it began as, with who began it and how it turned out.
- The true map has every leg, and every well that can be asked about. The quickest route is named and drawn on it, unless you matched it.
- The rumored map has just the topics that were asked about or overheard, as Ilse's count had them, even where the crew later saw better. Both maps ring the topics where her count was the opposite of the truth.
- A topic that was on trust has a diamond, on the rumored map and on its evening's page. Every belief that the crew sailed with is scored, even about a leg that they didn't take.

### Saving

- Your place is saved in the browser, as the crossing's number and its moves. The number is checked when it's typed or loaded, and each move as it's replayed. So Ilse's earlier picks are worked out by today's rule.
- A number gives the same world in every version. Worlds are made only from the random calls that Stet promises to keep between releases (dice.stet). A change to how they're made would change saved crossings too, and should come with a new storage key in game.stet.
- Tabs share one crossing. If a tab has missed anything that another did, its next move, start or end of a crossing is dropped, and it catches up. Giving up is dropped too if another tab played on while the question was open.

### Small screens and high contrast

- The page fits any window from 320 px up. At 768 px or less, each traveler in the book has a card, with the four figures side by side.
- At 640 px or less, the map is given a quarter turn, so that the wagon sails down the page and north is to the right. Its names are then at least 11 px, and so are the names and the bubbles round the fire, where a liar's mask sits on top of its bubble. At 480 px or less, the picture of the fire leaves out the parked wagon to make room.
- A zoomed map takes every swipe, so its buttons then stay at the foot of the screen for as long as the map reaches below it. "Show all" gives the swipes back to the page.
- With forced colors, a pressed button is filled with the theme's highlight, and the pictures of who told whom take the theme's ink. The maps and the scenes keep their own colors. Every line of text has a contrast of 4.5 with what's behind it, and every pressed button a contrast of 3 with the others.
- The owner has chosen to keep three things as they are. The journal's two buttons don't ask before they replace it, its ledger shades a row that's pointed at, and some other names are under 11 px, as in a wide picture of who told whom on a phone.

## What's proved, and what's only tested

The proofs cover the code in site/src/rules, and one of Ilse's remarks. They don't say that the game never crashes or hangs. **What the page draws and says is only tested,** so crossings.tests compares the screens of eight whole crossings with the proved rules. Where a proved rule relies on one that's only tested, it's only as sure as that one.

**The crossing** (terrain.stet, wagon.stet, journey.stet). It's proved that no run of moves changes the terrain or a report, that a leg's effect on the wagon comes from the terrain alone, and that every camp has its clear leg. So are the rules for being wrecked, parched or late, given the days that a leg takes, and that firm crust does no harm and a dry well gives no water. A promise that can't be kept is proved to stay lost, a clear leg that the crew survives never loses it, and at a harbor it has been kept just when the arrival is in time. What a leg costs in days, casks and timbers is only tested. That a crossing can be made in time is checked as each world is made, by the search that also finds the quickest route, and that search is only tested, against trying every route.

**What travelers say** (rumors.stet, gossip.stet, world.stet). It's proved that every report leads back to just one beginning that says the same, that close looks and lies keep to their rules in every numbered world, and that everyone with a report answers. It's only tested which trades have a motive, and that each speaker answers once with one story. A report that was heard twice would add 2 to Heard, and a traveler with two stories would be two witnesses.

**Witnesses** (notebook.stet, journey.stet, navigator.stet). It's proved that the reports heard are sorted into witnesses by their sources, with none lost or made up, and that each side of Ilse's count is the number of sources that aren't left out. The rules for doubt and belief are proved for any run of moves. What wariness leaves out is only tested, except that it's never a believed witness. For that, on_paper.tests plays forty crossings, and compares every count, belief, record, Heard and caught liar with a plain model after each move. It's also only tested that an answer names just the people that the trace adds.

**An evening** (journey.stet, journey/moves.stet, proofs/bygones.stet). The table of moves is proved, and so is the rule that no later move changes an earlier evening's counts, beliefs or pick. Asking, tracing and mending are proved to take time, but their exact minutes are only tested. So is which of the evening's topics is overheard.

**Ilse's advice** (navigator.stet, journey/advice.stet, maps.stet, words/story.stet). Her pick is proved to follow its rule, by her own figure for danger, and to take nothing from the witnesses but her count and what a believed one says. Her chances of trouble in a leg's risk, her two warnings and her map are proved too. It's only tested that she weighs the topics sensibly, when she calls a toss-up, and that her figure for danger is the real chance, on trust or not, and so that her pick is a safe one. That figure is compared with a formula worked out by hand, for every number of casks and timbers and a sample of counts. It's proved that she never says "I can count them. I can't make them right." unless the leg showed trouble that she had counted good. When she does say it is only tested, as is that her other remarks blame no witness, and that the page gives her the right leg and witnesses.

**The book** (book.stet, journey/acquaintances.stet). It's proved who is in the book, what each record and each Heard is, and whom the line names. It's proved just when a lie is exposed, that in a numbered world it then really was one, and that the caught liars are just those with an exposed lie, who are also those with a lie on record. Every mask and the caution about lying go by that one list, but drawing them is only tested. So are the line's words, which are checked against where the stories really began.

**What the crew could know** (proofs/secrets.stet, app.stet). Take two worlds that number their reports alike, in which the crew has done, heard and seen the same. It's proved that they get the same counts, pick, warning, map in camp, exposed lies and caught liars, whatever the unseen terrain holds, wherever an untraced story began, and whether or not a close look was a lie. If they've sat with the same people, they get the same book and line too. The proofs leave out what the overheard argument lets on. It's also proved that the journal stays shut until the end.

The compiler checks that only the journal calls the function that finds a story's true beginning, and that no screen gets a fire's answers except by playing moves. Outside the journal, it lets the terrain be read only to make the world, play a move, expose a lie, and draw the map in camp or the reckoning after a leg. It's only tested that the wording and the order of the witnesses give nothing away, that the reckoning keeps to what was seen, and that no screen shows an unheard report or an untraced beginning, which it could read straight from the world. secrets.tests repeats twelve crossings, move by move, in worlds that differ in what the crew doesn't know.

**The journal** (hindsight.stet, maps.stet, chart.stet). Its stories are proved, with their authors and verdicts, and so are what both maps are given, the list of mistakes, and the topics on trust. The ledger's totals, the pictures of who told whom, and how many beliefs it calls right are only tested.

**Everything else is only tested.** editions.tests holds 202 worlds, and the moves in 60 of them, to fingerprints from the first version, and page tests open saves that older versions wrote. balance.tests plays 150 crossings in three ways, to check that asking beats not asking, and that checking sources beats counting voices. A page test can't force colors, so test/high_contrast.py takes Chromium through each kind of screen in no. 4, in its light and dark themes.

## The code

In site/src, rules/ has the game with no page in it, game.stet has the saved state, words/ has the prose, art/ has the SVG, and screens/ puts them together. All that each move does is stated in rules/journey/moves.stet. A claim stands beside the code that it's about, and every lemma is in rules/proofs, where nothing runs. The spec functions, the figures spelled out in claims and the tests' plain models resemble the code on purpose, since they check it, so don't merge them with it.

The page uses Stet's look, icons, dialog, tabs, data_table and zoomable. Three parts that might have fitted were left:

- tree_view was left because a story's lineage is a small picture to take in at a glance, with nothing to open or select.
- avatar was left because travelers have faces rather than initials.
- tooltips were left because every control says what it does, and the maps have a key and SVG's own titles.
