# Reviews

## 2027-01-09, of 24caec1

I read the rules, the drawing, the state and the views, and drove the built page in Chromium with
mouse and key events. Positions are in map units, on a sheet of 1080 by 720. Strokes are on level I of
a new map, at Tunnel width unless another is named.

These worked: the example's key and depth buttons; merging and dividing its chambers; doors and the
players' copy, through a reload and with a second tab digging; 205 strokes undone and redone; typing
and shortcuts in the fields; odd text in a title and a note; the saved SVG and the print layout; saving,
replacing and reopening a map; files that were cut short, empty or edited by hand; full and unreadable
storage; and a 390-pixel screen's width. With 3,000 strokes, one more takes under 2 s. Nothing
panicked, and I saw no claim fail. I didn't try touch, a screen reader or another browser.

### Bugs, worst first

**1. Backfill along the very line that was dug, at the same width, leaves strips of floor.**
- Input: choose Gallery, and Tab to the map. Press Space, Left 20 times and Space, which digs from
  (540, 400) to (140, 400). Press B, Space, Right 20 times and Space.
- Right: the sheet is blank and level I reads "Solid rock". README.md says that backfill puts rock
  back, and the ticket's case 2 is "Backfill all of that tunnel, and it reads 'Solid rock'".
- Seen: two sealed slivers about a foot wide are left, walled and hatched, and I reads "Tunnels only".
  Backfilling the line again changes nothing. It's the same with the mouse from x = 200 to 600, for a
  Tunnel at y = 408 or a Crawl at y = 412. Some lines, such as the one that's tested, come out clean.
- A sliver can keep chambers joined. Draw square loops from (410, 360) to (490, 440) and from
  (560, 360) to (640, 440), and both have "No exits." Dig a Gallery from (480, 400) to (560, 400), and
  backfill that same stroke. The key should have no exits again. It still says "E Tunnel to 2" and
  "W Tunnel to 1", and chamber 2 is on the players' copy.

**2. The page refuses a large file that it saved itself.**
- Input: a map of 3,000 strokes with 94 points each, which I generated and put in the browser's storage.
  The page draws it, takes another stroke and stores that. Save "File to open here later", which is
  5,153,146 bytes, and Open it on a new map.
- Right: it opens, or else Save warns that it won't. README.md gives no limit, and the question before
  New map says to keep a map by saving it to a file.
- Seen: "hello.json isn't a map that was saved from this page." After New map and a reload, that file
  would be the only copy. It's rare, since it takes well over an hour of dragging, backfill included.

**3. A new wide chamber gets no pillars where an old one's were taken away.**
- Input: draw a circle of radius 70 round (400, 360), and remove its four pillars. Backfill it until
  I reads "Solid rock". Draw a circle of radius 75 round (410, 350).
- Right: four pillars, as that circle has on a new map. README.md says that a wide room gets a pillar
  if one can stand there, and nobody took any from this room.
- Seen: it has none. The reverse happens too. Add a pillar at the middle of a circle of radius 40 round
  (400, 360), and backfill the room. A new circle of radius 42 round (410, 350) has that pillar.

**4. The sign of an entrance that goes round a corner can point at one end of it.**
- Input: draw a circle of radius 110 round (40, 20). Its one entrance runs from about (0, 135), round
  the corner, to about (160, 0).
- Right: the arrow is at the middle of the opening, near the corner. README.md called that proved.
- Seen: the arrow is at (145, 0), under four feet from the end of an opening of over 70 feet. The
  entrance's line reads "SW Straight into 1", going by that end.

### For the owner to decide

- **Should pillars give away a secret door?** Draw a square loop from (255, 215) to (545, 505), which
  gets six rows of six. Dig east from (520, 360), and hang a secret door there. The players' copy shows
  a plain wall, but just the two pillars in front of the door are missing.
- **Should the players' start move without a word?** Until another is chosen it's whichever chamber is
  numbered 1. Fill chamber 1 in to draw it again, and if the next was a vault behind a secret door, the
  players' copy is now of the vault. Or backfill across the top of chamber 1, and they start in the
  sealed strip, with all the rest hidden. The key does show this, but a tab with their copy follows at once.
- **Is it all right to lose the last strokes in a crash?** README.md names this gap. I drew a chamber,
  and then five more over 20 s, and killed the browser. It opened again with only the first, and no
  warning. `stet doc PAGES.saving` describes storage that outlasts a crash.
- **Should a loop that's drawn wholly in the margin dig anything?** One that's 25 units outside the sheet
  all round is previewed as a chamber. On lifting, nothing is dug and nothing is said.
