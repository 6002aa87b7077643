# Reviews

## 2027-01-09, of 366285a

I drove the built page in Chromium by key, mouse and emulated touch, in windows from 320×480 to 2560×1300. No real phone, other browser or screen reader was tried.

- I played six random orders and ten whole weeks, with Backspace and reloads thrown in, against a separately written packer. Every carton, total, least possible and "Air left" matched, and "Take it out" never worked twice.
- I also tried double presses on the buttons that change the screen, Back and Forward, the browser's page cache, a copied tab, a six-second stall, midnight, storage that refuses, odd addresses, a pile of 36 boxes, and a sacking with its copied result.

### Bugs, worst first

1. **A double tap on "Back to work" seals the open box.**
   - Input: on a 390×844 touch screen, open `?order=1`, start, and let six items in, which makes a Behemoth with 53 air. Tap Pause, and then tap the middle of "Back to work" twice, 150 ms apart.
   - Right answer: the belt goes on with the Behemoth still open, as it does after one tap, so that the television can be taken out. The player pressed only "Back to work", under the words "will go on from where it was". The page already ignores the second half of a double tap on "Next day".
   - What it did: the belt went on and the Behemoth was sealed, with 53 air shipped and saved. A seal can't be taken back, and in a week that much can lose the job.
   - It does the same in the pause that follows a reload, at 360×740, and with the taps as little as 80 ms apart. The button lay over the packer's bench in all ten upright phone sizes that I measured. A mouse's double click does it too where the button lies over the red one, as its upper left does at 1920×950 and its left at 800×600.

2. **Yesterday's unfinished daily game is dropped, if it was begun in a page left open overnight.** This one is rare.
   - Input: open `/` on 9 January, and leave it open. On the 10th, follow "Today's order", start, seal a box of two items and pause. On the 11th, go to `/` in that tab.
   - Right answer: the game comes back paused, as "Order 20270110". README.md says "After midnight, at the address with no order number, yesterday's unfinished game comes back under its number."
   - What it did: it showed the 11th's start screen, and erased the saved game. The same steps do bring it back if the page is reloaded on the 10th before the start. A plain reload on the 11th keeps it too.

### For the owner to decide

Each of these agrees with README.md, and could still hurt a player.

- **One press of Back throws away a week.** With a week on Friday, Back went to today's order, and Forward then gave a fresh Monday, with no warning. Whoever came by "Work a week" has that Back, and on a phone it's a swipe from the edge. It's the same loss for which the link to today's order was hidden.
- **So does one tap on "Start the week over".** It's next to "Back to work" in every pause, including the one after a reload. On Friday it erased four days without asking.
- **Scrolling from the packer seals the box.** At 375×553, Pause and Hurry are below the screen. With three items of order 1 on the bench, a swipe up from the packer scrolled to them, and shipped the box too, since a press counts as the finger goes down.
- **A late "Take it out" can leave a player worse off.** On order 62334912, let six items in, which makes a Behemoth with 42 air, and press Backspace. A Hatbox with 9 air is sealed, the other four items are in a Behemoth with 58, and the button reads "Used".
- **Nothing says when the browser stops saving the game.** With the tab's storage made to refuse on a Thursday, play went on with no notice, and a reload gave a fresh Monday.

## 2027-01-09, of 7ab967a

A second look at the same code, in places that the review above left. Its two bugs are still open. I drove the built page in Chromium, with emulated touch. No real phone, other browser or screen reader was tried.

- Records, games and a week that were saved by builds of f70cefb and 1b4db7b opened in this one, with "Take it out" unspent. It then did as the ticket's cases 4 and 6 say.
- After each of about 590 random steps through orders and weeks, the page's markup matched a fresh load of the same save, apart from the pause, the focus, toasts and what's in motion. So no stale good, carton or total was left on the screen.
- These were fine too: Thai, Persian and Arabic locales, time zones from −11 to +14, dark mode, forced colors, Caps Lock, a finger that just misses the red button, a jump over several history entries, and the red button's place after a reload in ten phone sizes. With the processor slowed six times, a Friday took 0.4 s to come back, and its play never stalled for more than 0.12 s before the delivery.
- I also tried blocked and full storage, large text, turning the phone, and what lies under each notice and under the pause's buttons.

### Bugs, worst first

Both are small. I found no wrong score, carton or layout.

1. **If the browser won't save, a notice covers the red button, and its "Dismiss" can hardly be read.**
   - Input: set Chromium to block sites from saving data. On a 390×664 touch screen, open `?order=1`, tap Training, start, and let five items in. Tap the red button 6 pixels below its middle.
   - Right answer: the Hatbox is sealed, with 2 air. README.md says "If the browser won't save, the game plays on". Any notice can be read, and so can the way to close it.
   - What it did: nothing was sealed, with the television next. "Your changes couldn't be saved on this device." had come up at the tap on Training, and 20 seconds later it still lay over the lower half of the red button, and over parts of "Take it out", Pause and Hurry. Its "Dismiss" works, but is white on beige, at a contrast of 1.3 to 1, and at 1366×650 looks like a blank button.
   - It does the same at 375×553. Full storage brings up the same notice.

2. **The top edge of "Start the belt" takes a press, and doesn't start the belt.**
   - Input: at 1280×800, open any order, and click "Start the belt" 2 pixels below its top, without moving the mouse.
   - Right answer: the belt starts, since the press was on the button. "Seal the box" does count a press that near its top.
   - What it did: the start screen stayed. That goes for the top 3 pixels or so, by mouse, and by finger at 390×664. Nothing is lost, and a press lower down works.

### For the owner to decide

- **A pause that comes unasked can put "Start the week over" under the player's finger.** This adds to the point above about that button. The game pauses when its window loses the focus, and the button lay over the packer in all five upright phone sizes that I measured. At 390×844 on a Friday, I sent the window a blur event, and tapped the packer at (195, 470) a quarter of a second later, as if to seal. The week was erased. A delivery's buttons ignore a press for their first second, and this one doesn't.
- **Turning the phone on its side hides every button of the game, and the belt runs on.** After a turn from 390×664 to 750×340, the red button, "Take it out", Pause and Hurry were all below the screen. They fit if the player scrolls, or starts the belt with the phone already turned.
- **With very large text, "Take it out" is cut off on a phone.** With the browser's font size at 24, about a third of it was off the side at 390×664, and more than half at 360×640. At 20, its words still showed.
- **P doesn't pause with a Russian keyboard layout.** I sent the P key as that layout does, as "з", and the belt ran on.
