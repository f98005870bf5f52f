# Reviews

## 2027-01-09, of 24caec1

I read the rules, the drawing, the state and the views, and drove the built page in Chromium with
mouse and key events. Positions are in map units, on a sheet of 1080 by 720. Strokes are on level I of
a new map, at Tunnel width unless another is named.

These worked: the example's key and depth buttons; merging and dividing its chambers; doors and the
players' copy, through a reload and with a second tab digging; 205 strokes undone and redone; typing
and shortcuts in the fields; odd text in a title and a note; the saved SVG and the print layout; saving,
replacing and reopening a map; files that were cut short, empty or edited by hand; full and unreadable
storage; and a 390-pixel screen's width. With 3,000 strokes, one more takes under 2 s. Nothing
panicked, and I saw no claim fail. I didn't try touch, a screen reader or another browser.

### Bugs, worst first

**1. Backfill along the very line that was dug, at the same width, leaves strips of floor.**
- Input: choose Gallery, and Tab to the map. Press Space, Left 20 times and Space, which digs from
  (540, 400) to (140, 400). Press B, Space, Right 20 times and Space.
- Right: the sheet is blank and level I reads "Solid rock". README.md says that backfill puts rock
  back, and the ticket's case 2 is "Backfill all of that tunnel, and it reads 'Solid rock'".
- Seen: two sealed slivers about a foot wide are left, walled and hatched, and I reads "Tunnels only".
  Backfilling the line again changes nothing. It's the same with the mouse from x = 200 to 600, for a
  Tunnel at y = 408 or a Crawl at y = 412. Some lines, such as the one that's tested, come out clean.
- A sliver can keep chambers joined. Draw square loops from (410, 360) to (490, 440) and from
  (560, 360) to (640, 440), and both have "No exits." Dig a Gallery from (480, 400) to (560, 400), and
  backfill that same stroke. The key should have no exits again. It still says "E Tunnel to 2" and
  "W Tunnel to 1", and chamber 2 is on the players' copy.

**2. The page refuses a large file that it saved itself.**
- Input: a map of 3,000 strokes with 94 points each, which I generated and put in the browser's storage.
  The page draws it, takes another stroke and stores that. Save "File to open here later", which is
  5,153,146 bytes, and Open it on a new map.
- Right: it opens, or else Save warns that it won't. README.md gives no limit, and the question before
  New map says to keep a map by saving it to a file.
- Seen: "hello.json isn't a map that was saved from this page." After New map and a reload, that file
  would be the only copy. It's rare, since it takes well over an hour of dragging, backfill included.

**3. A new wide chamber gets no pillars where an old one's were taken away.**
- Input: draw a circle of radius 70 round (400, 360), and remove its four pillars. Backfill it until
  I reads "Solid rock". Draw a circle of radius 75 round (410, 350).
- Right: four pillars, as that circle has on a new map. README.md says that a wide room gets a pillar
  if one can stand there, and nobody took any from this room.
- Seen: it has none. The reverse happens too. Add a pillar at the middle of a circle of radius 40 round
  (400, 360), and backfill the room. A new circle of radius 42 round (410, 350) has that pillar.

**4. The sign of an entrance that goes round a corner can point at one end of it.**
- Input: draw a circle of radius 110 round (40, 20). Its one entrance runs from about (0, 135), round
  the corner, to about (160, 0).
- Right: the arrow is at the middle of the opening, near the corner. README.md called that proved.
- Seen: the arrow is at (145, 0), under four feet from the end of an opening of over 70 feet. The
  entrance's line reads "SW Straight into 1", going by that end.

### For the owner to decide

- **Should pillars give away a secret door?** Draw a square loop from (255, 215) to (545, 505), which
  gets six rows of six. Dig east from (520, 360), and hang a secret door there. The players' copy shows
  a plain wall, but just the two pillars in front of the door are missing.
- **Should the players' start move without a word?** Until another is chosen it's whichever chamber is
  numbered 1. Fill chamber 1 in to draw it again, and if the next was a vault behind a secret door, the
  players' copy is now of the vault. Or backfill across the top of chamber 1, and they start in the
  sealed strip, with all the rest hidden. The key does show this, but a tab with their copy follows at once.
- **Is it all right to lose the last strokes in a crash?** README.md names this gap. I drew a chamber,
  and then five more over 20 s, and killed the browser. It opened again with only the first, and no
  warning. `stet doc PAGES.saving` describes storage that outlasts a crash.
- **Should a loop that's drawn wholly in the margin dig anything?** One that's 25 units outside the sheet
  all round is previewed as a chamber. On lifting, nothing is dug and nothing is said.

## 2027-01-09, second review, of 86464ed

The code is the same as above, so I looked where that review didn't. I drove the built page in Chromium,
and swept angles and spacings with tests that aren't committed. Positions and defaults are as above, and
a circle is a stroke of 24 sides that starts at its east.

These worked: drawing, hanging a door and pinching with emulated touch; a palm that lands after a pen;
a drag that ends off the board, or with a second button down; shortcuts with the focus on a switch, the
select, a dialog or nothing; IME typing; the depth buttons in the accessibility tree; six more screen
sizes; real PDFs, with a note of 40 lines, a warning on screen or Help open; a tab that was frozen, or
came back by Back, after another had dug; blocked storage, which warns; a chamber over the whole sheet;
and one stroke that crosses it 70 times. A secret door stayed shut in 240 tunnels that were widened.
In 360 random moves the key agreed with the buttons and the number of doors, and was the same after each
reload. Nothing panicked, and I saw no claim fail. I had no real touch screen, screen reader or other browser.

### Bugs, worst first

**5. A tunnel through a thin wall makes two chambers one, so no door can go between them.**
- Input: draw circles of radius 50 round (400, 300) and (514, 366), which leaves two feet of rock between
  them. Name them Hall and Vault. Choose Crawl, and dig from the middle of one to the middle of the other.
- Right: two chambers, each with a tunnel to the other and a doorway that takes a door. README.md merges
  chambers that touch, and these didn't. The stroke had no loop, so it's a tunnel.
- Seen: the key has one chamber, "Hall / Vault", with "No exits." The Door tool says "There's no
  chamber's doorway there", so the vault can't be kept from the players. Of 18 angles, it happened at 13
  with a wall of one foot, at 5 with a foot and a half, at 1 with two feet, and at none with a thicker one.

**6. A shaft at a crossing can join a level that's solid rock there, and miss the one that crosses.**
- Input: on I, draw a circle of radius 50 round (600, 200), and dig from there to (600, 500). On II, dig
  from (500, 375) to (700, 375). On III, draw a circle of radius 50 round (800, 400), and dig from
  (500, 400) to there. On I, sink a shaft at (600, 400), the very middle of the crossing of I and III.
- Right: it joins I and III. README.md says "the nearest one that's dug at that spot", and II's wall is
  over three feet away.
- Seen: it joins I and II. Chamber 1 reads "Tunnel to shaft A (down to a dead end)", and chamber 2 is
  "Not connected to chamber 1." The same click from III joins II and III.

**7. Backfill right across a tunnel, over the side of a wheel, neither cuts the tunnel nor buries the shaft.**
- Input: draw circles of radius 50 round (200, 300) and (600, 300), dig between their middles, and sink
  a shaft at (400, 300). Choose Crawl, and backfill from (413, 250) to (413, 350), which passes over
  about a third of the wheel's width.
- Right: the chambers are parted. README.md says that backfill "puts rock back, and buries any shaft that
  it passes over".
- Seen: the shaft stays, the tunnel is still open, and nothing is said. Chamber 1 still reads "Tunnel to 2
  and shaft A". It's the same at x = 412, 414, 415 and 417. At 411 the shaft is buried and the tunnel cut.

**8. The wheel of a deeper shaft can hide a door altogether.**
- Input: draw a square loop from (100, 100) to (200, 200), dig from (190, 150) to (400, 150), and hang
  a plain door at (212, 150). Dig on IV from (212, 60) to (212, 260), and on III from (130, 230) to
  (290, 70). On III, sink a shaft where those cross, at (212, 150).
- Right: level I's door is in sight, since the shaft is two levels beneath it. README.md says that the
  map and the key agree on every door.
- Seen: the wheel is painted solid over the door and its whole doorway. The key says "E Door, dead end",
  and no door can be seen on the map.

### For the owner to decide

- **Should pillars that were removed stay away when their room changes?** Draw a circle of radius 90
  round (400, 300), and remove its four pillars to leave an open hall. Sink a shaft in its middle, and it
  has six. Add a bay instead, a circle of radius 35 round (500, 300), and it has four. README.md says that
  rows may move, but not that this brings pillars back.
- **Should a Gallery whose ends meet on the map be a loop?** Draw 333 degrees of a circle of radius 70.
  The ends run together into an unbroken ring, but it keeps its island, and the level reads "Tunnels only".
- **Should a room that's shaded in be a chamber?** Zigzag in one stroke between x = 300 and 500, from
  y = 300 to 432, going 12 lower at each turn. That opens about 55 by 40 feet of floor, with no number,
  pillars or entry in the key.
- **Should a pen draw when the hand touches the screen first?** With an emulated finger resting on the
  board, a pen's stroke digs nothing. If the pen lands first, it works.
