# Reviews

## 2027-01-09, of 366285a

I drove the built page in Chromium by key, mouse and emulated touch, in windows from 320×480 to 2560×1300. No real phone, other browser or screen reader was tried.

- I played six random orders and ten whole weeks, with Backspace and reloads thrown in, against a separately written packer. Every carton, total, least possible and "Air left" matched, and "Take it out" never worked twice.
- I also tried double presses on the buttons that change the screen, Back and Forward, the browser's page cache, a copied tab, a six-second stall, midnight, storage that refuses, odd addresses, a pile of 36 boxes, and a sacking with its copied result.

### Bugs, worst first

1. **A double tap on "Back to work" seals the open box.**
   - Input: on a 390×844 touch screen, open `?order=1`, start, and let six items in, which makes a Behemoth with 53 air. Tap Pause, and then tap the middle of "Back to work" twice, 150 ms apart.
   - Right answer: the belt goes on with the Behemoth still open, as it does after one tap, so that the television can be taken out. The player pressed only "Back to work", under the words "will go on from where it was". The page already ignores the second half of a double tap on "Next day".
   - What it did: the belt went on and the Behemoth was sealed, with 53 air shipped and saved. A seal can't be taken back, and in a week that much can lose the job.
   - It does the same in the pause that follows a reload, at 360×740, and with the taps as little as 80 ms apart. The button lay over the packer's bench in all ten upright phone sizes that I measured. A mouse's double click does it too where the button lies over the red one, as its upper left does at 1920×950 and its left at 800×600.

2. **Yesterday's unfinished daily game is dropped, if it was begun in a page left open overnight.** This one is rare.
   - Input: open `/` on 9 January, and leave it open. On the 10th, follow "Today's order", start, seal a box of two items and pause. On the 11th, go to `/` in that tab.
   - Right answer: the game comes back paused, as "Order 20270110". README.md says "After midnight, at the address with no order number, yesterday's unfinished game comes back under its number."
   - What it did: it showed the 11th's start screen, and erased the saved game. The same steps do bring it back if the page is reloaded on the 10th before the start. A plain reload on the 11th keeps it too.

### For the owner to decide

Each of these agrees with README.md, and could still hurt a player.

- **One press of Back throws away a week.** With a week on Friday, Back went to today's order, and Forward then gave a fresh Monday, with no warning. Whoever came by "Work a week" has that Back, and on a phone it's a swipe from the edge. It's the same loss for which the link to today's order was hidden.
- **So does one tap on "Start the week over".** It's next to "Back to work" in every pause, including the one after a reload. On Friday it erased four days without asking.
- **Scrolling from the packer seals the box.** At 375×553, Pause and Hurry are below the screen. With three items of order 1 on the bench, a swipe up from the packer scrolled to them, and shipped the box too, since a press counts as the finger goes down.
- **A late "Take it out" can leave a player worse off.** On order 62334912, let six items in, which makes a Behemoth with 42 air, and press Backspace. A Hatbox with 9 air is sealed, the other four items are in a Behemoth with 58, and the button reads "Used".
- **Nothing says when the browser stops saving the game.** With the tab's storage made to refuse on a Thursday, play went on with no notice, and a reload gave a fresh Monday.
