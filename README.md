# Microfilm runs joined up

This is a TCP server that assembles a microfilm reel from volunteers' scans. Each volunteer scans part
of the reel in one sitting, which is called a *run*. The frames aren't numbered, and the film may have
been wound backward, but the scanner gives each frame a short *signature* and says how sharp it is.

A volunteer first sends a run's signatures. The server finds where the run overlaps the others, and
asks only for the images that are new or sharper. Runs that are joined make a *stretch*, in which each
frame of the film has one *position*. The server lists each stretch's positions in order, and says
where another scan would join the stretches.

## Trying it

Build the server and start it, here with one volunteer, Ann. It keeps running until you stop it.

    stet build
    TOKENS=ann:a-long-random-token-for-ann tmp/main --listen 127.0.0.1:7000 --data data

Then run this in bash, in another terminal. It sends Monday's run of the reel `census` and one image,
and then Friday's run, which was wound backward. Last, it asks for the reel and its gaps.

    exec 3<>/dev/tcp/127.0.0.1/7000
    printf '%s\n' 'HELLO a-long-random-token-for-ann' \
      'RUN census monday 5' 'a1 50' 'b2 50' blank 'c3 50' 'd4 50' \
      "IMAGE census monday 2 b2 4 $(printf scan | sha256sum | cut -c-64)" >&3
    printf scan >&3
    printf '%s\n' 'RUN census friday 5' 'e5 40' 'd4 40' 'c3 40' blank 'b2 40' \
      'REEL census' 'GAPS census' >&3
    timeout 1 cat <&3

The server asks for the images of Friday's frames 1, 2 and 3, but not for the blank or the duller b2.
Its replies end with these lines:

    OK 9
    STRETCH 1 6
    RUN monday 1 5
    RUN friday 6 2
    MISSING 1 a1
    IMAGE 2 b2 monday 2 50
    BLANK 3
    MISSING 4 c3
    MISSING 5 d4
    MISSING 6 e5
    OK 2
    SCAN 1 BEFORE 4 1
    SCAN 1 AFTER 4 6

So the two runs make one stretch of six positions, and four of those still need an image. To add the
film that comes after it, a volunteer should scan positions 4 to 6 again, and carry on.

## The protocol

A request is a line of words. The reply is `OK …` or `ERR word`, and a *listing* is `OK n` followed
by n lines. Frames, positions and stretches count from 1. A frame keeps its number for good, so an
amended run's numbers needn't be in order.

| Request | Reply |
|-|-|
| `HELLO token`, which comes first | `OK volunteer` |
| `RUN reel run n`, then a line for each frame: `signature sharpness` or `blank` | A listing of the frames whose images are wanted, in the run's order |
| `WANT reel run` | The same listing, as it is now |
| `IMAGE reel run frame signature size sha256`, then `size` bytes | `OK saved` or `OK unneeded` |
| `REEL reel` | A listing of the stretches |
| `GAPS reel` | A listing of where to scan, and of any loops |
| `FETCH reel run frame` | `OK size sha256`, then the image's bytes |
| `SLIPS reel run` | A listing of `DIFFER frame other-run other-frame` lines (see Mending a slip, below) |
| `FRAMES reel run` | A listing of the run's frames in order, as `frame signature sharpness` or `frame blank` |
| `AMEND reel run left right n`, then n lines as for RUN | WANT's listing, once those frames have replaced whatever lay between left and right |
| `WITHDRAW reel run` | `OK`, once the run and its images are out of the reel, and their files deleted |

The client names reels and runs, with up to 64 letters, digits, `-`, `_` and `.`. A reel's first run
creates it. A signature is a number of up to 16 hex digits, and a sharpness is 0 to 65535, where
higher is sharper. An image may have 64 MiB, a run 20,000 frames, and a reel 500 runs with 100,000
frames between them. Only a run's own volunteer may send its images, amend it or withdraw it, but
every volunteer may read every reel.

| In REEL | Meaning |
|-|-|
| `STRETCH stretch size` | The lines up to the next STRETCH are about this stretch |
| `RUN run first last` | The positions of the run's first and last frames |
| `IMAGE position signature run frame sharpness` | The image to use here, which FETCH gets |
| `MISSING position signature` | No image has been received yet |
| `BLANK position` | A blank frame |

| In GAPS, where a side is `BEFORE` or `AFTER` | Meaning |
|-|-|
| `SCAN stretch side from to` | Scan these positions again, and carry on past that end until you've covered another stretch's SCAN positions. Either direction will do |
| `LOOSE stretch side` | No part of this stretch will do for a join, since it has too few different frames, is all repeated elsewhere, or would fit in two ways. Try SLIPS on the reel's long runs first, since withdrawing deletes images (see Loose stretches, below) |
| `NEAR stretch side other other-side shared` | A guess at which end comes next, from `shared` frames that weren't enough for a join |
| `LOOP stretch other` | These two form a loop, so their order isn't to be trusted (see Loops, below). Each pair has one line, with the lower number first. These lines come last, in order of their numbers |

Stretch numbers and positions can change with any RUN, AMEND or WITHDRAW, and so can what's wanted.

src/rejection.stet explains each `ERR` word but two. `token` means that HELLO was missing or wrong.
After `down`, or no reply, a write may or may not have been saved, and it's safe to send it again.
The server closes the connection after `bad`, `token` and `down`, and after five idle minutes.

## Mending a slip

A scanner may misread, skip or double a frame, and one such slip in an overlap stops the join. With a
character for each frame, say that the run x is 123456789 and y is 345f789ab. They stay apart.

1. **Find it.** `SLIPS census y` lists `DIFFER 4 x 6`. So the two runs agree as far as y's frame 4 and
   x's frame 6, which differ.
2. **Check the film.** `FRAMES census y` and `FRAMES census x` show what each scanner read there, and
   FETCH gets any images. Here the film shows that y is wrong.
3. **Amend it.** y's volunteer names the good frames on either side, and sends what belongs between:

       AMEND census y 3 5 1
       6 60

   The reel is assembled as if y had first been sent that way, so it's now one stretch, 123456789ab.
4. **Send the images** that the reply lists. The new frame is number 10, since y has had 1 to 9.
   Frame 4 and its image are gone, and the other frames keep their numbers and images. Other runs'
   images may be wanted again too, if a join was undone or an image that they relied on has gone.

For a skipped frame, name two neighbors, as in `AMEND census y 3 4 1`. For a doubled one, send no
lines, as in `AMEND census y 3 5 0`. A left of 0 is the run's start, and a right of 0 is its end. If
the frames between are already just those sent, nothing changes, so it's safe to send an AMEND again.

A refused AMEND changes nothing. After `bad`, it gets the first of these that applies: `missing` (no
such reel or run), `not_yours`, `missing` (no such frame), `order`, `empty` and `full`.

SLIPS compares the run with each run in another stretch. It takes each row of frames that both have,
in either direction, as far as they agree. A row counts if it has three different signatures that
aren't blank, and each of the two runs has it in just one place. There's a line for each end of it
where both runs go on. The lines are in order of the frame's place, then the other run's age, oldest
first, and then the other frame's place.

**The limits** are why you have to check the film, and why the server never corrects a run itself.

- SLIPS can't tell which of the two runs is wrong.
- A true repeat, such as a target card's frames, gives DIFFER lines too, though neither run slipped.
- A slip in a short overlap may give no line, if there's no row that counts on either side of it.

## Loose stretches

One misread in a second long scan can make good runs inside it LOOSE, even if none of them reaches the
misread frame. The runs x, 123456789, and y, 2345, make one stretch. Once z arrives as 1234567f9, 2345
seems to be in two places, so all three are apart, and GAPS says that y's stretch is LOOSE.

So **try SLIPS on the long runs first,** since withdrawing a run deletes its images. Here SLIPS of y
lists nothing, but SLIPS of z lists `DIFFER 8 x 8`, and amending that frame makes one stretch again.
If there's no slip, cover the loose stretch's frames with a longer run, and then withdraw its runs.

## Repeats

Frames can really occur twice on a reel. The same target cards may have been filmed in several places,
and in a *retake*, a few pages were filmed again straight away. That leads to two limits, and GAPS
warns of neither.

- **Cards that repeat in the middle of a reel can hide film.** From the film abcd123456123789e, the
  runs abcd123 and 123789e make one stretch, abcd123789e. GAPS names only its two ends and has no LOOP
  line, so nobody is asked to scan 456. A scan across both sets of cards, such as d1234561237, puts
  it right.
- **A run that ends in a retake can stay apart.** The run 2341234 lies inside 1234123456789, but it
  also fits before its start. They stay two stretches, with no LOOSE, LOOP or DIFFER line, and scans
  that follow GAPS may not join them. You can withdraw the shorter run, which deletes its images.

### Loops

Two stretches form a loop when one of them, read in one direction, both carries on from the other's
last frames and leads into its first. That means that one overlap, between those stretches or inside
either, is really a repeat. So their order isn't to be trusted, even within a stretch, and following
their SCAN lines may not help. The runs can't settle which overlap it is, so the joins are kept.

It often happens on a reel that begins and ends with the same target cards. With a character for each
frame, the film 123abcd56789123 may be sent as 123abcd, 6789123 and bcd5678. REEL then lists bcd5678
and 6789123abcd, which has the reel's end before its start, and GAPS says `LOOP 1 2`.

**The remedy** is to scan each copy of the repeated frames with the film on both sides of it. For
target cards, that's both ends of the reel, out into the blank film. The LOOP line goes once a RUN,
AMEND or WITHDRAW ends the loop.

**The limit** is that a repeat goes unnoticed until a run reveals it or the loop closes. Before
bcd5678 arrives, 6789123abcd is listed with no warning.

## Restoring a damaged file

If FETCH says `ERR damaged`, the run's volunteer can send that frame's IMAGE again. If it has the
checksum that was recorded for the frame, and the file is damaged or gone, the file is put back and the
reply is `OK saved`. No FETCH need come first, and the usual refusals apply, including `ERR checksum`.
If the file is sound, or the checksum is another, the reply is `OK unneeded`.

## Operating the server

TOKENS has a `name:token` pair for each volunteer, with commas between them, and nobody else can sign
in. Make each token from 16 random bytes. There's no encryption, so use a tunnel across the Internet.

The reels are kept in the `--data` folder, and their images in its images/, so back that up too. A
WITHDRAW or AMEND can delete a file that an earlier copy of the reels still names, so copy both as they
were at one moment. The server opens data that its older versions wrote, but an older version may not
open the data afterward, so make a backup before you upgrade.

There's no quota, since you choose the volunteers, so any one of them can fill the memory or the disk.

### Memory

Every reel stays in memory, though its images don't. Allow about 25 bytes for each frame of each run,
8 more once that run has been amended, and 130 for each image that's received. So a reel of 3,000 frames
that was scanned once takes about 470 KB, and one at the limits about 17 MB. Long names take more. With
64 characters each for the reel and the run, an image takes about 320 bytes.

You can limit the server's memory with a setting such as `STET_MEMORY=2G`. The reels may use 70% of it,
less what's kept for removals (below). A FETCH needs free memory of twice its image's size, which leads
to two limits.

- An image can be accepted that's too large to fetch. At 128M, a 48 MiB image gets `OK saved`, but its
  FETCH gets `ERR down`. At 256M, an idle server can send the largest, of 64 MiB.
- When memory is short, a client that closes its sending side may get `ERR down` for a large FETCH. So
  a client should keep that side open until it has the image.

### Disk

WITHDRAW deletes the files of the run's images, and AMEND those of the frames that it removes, before
they reply. An image that's still arriving when its frame is taken out leaves no file. One that was
saved, and has only been outdone by a sharper one, stays. Images with the same bytes share one file,
even across reels, and it goes with the last of them.

**The limit** is that nothing searches for files that were left behind. A crash may leave some, and so
may a WITHDRAW or AMEND that was saved but got `ERR down` or no reply. If a file can't be deleted, the
request still succeeds, and the log names the file.

### When it's full

Once the memory or the disk is full, a RUN, AMEND or IMAGE that would add a frame or an image gets
`ERR down`, and its connection is closed. The log says why. What was saved can still be read, but if
it's the memory that's full, a large FETCH or listing may get `ERR down` too.

A *removal* is a WITHDRAW, or an AMEND with no lines. Removals still work, at the first try, on an
otherwise idle server with 128M or more. The server keeps room for them, by refusing additions sooner.

- **Memory.** It keeps the amounts below, where *names* is the most characters that any run's name and
  its reel's have together. At 128M, with 20 such characters, that leaves room for about 900 reels of
  3,000 frames with no images, or 100 with all of theirs. Without it, 1,400 or 200 would fit.

  | Kept for | Bytes |
  |-|-|
  | Each frame of each run | 8, or 20 if it adds no position to its stretch |
  | Each image | 50 + names |
  | Assembling a reel | 80 for each frame, up to 8 MB |
  | Taking out a run's images | 600 + 5 × names for each image, up to as many as the longest run has frames. That's 25 MB at most |

- **Disk.** The file `reserve`, in the data folder, takes 80 bytes for each frame of each run, 1,000 for
  each reel, run and image, and 2 to 11 MB more. It needs no backup. A removal that finds the disk full
  uses that space, rewrites the store's journal to shorten it, and takes the space back. Other writes
  wait meanwhile. That doesn't help on a disk that frees nothing when a file shrinks, as can happen
  with snapshots.

**The limit** is a start with no room left. Removals may then get `ERR down` or no reply until you help.

| It was started | What to do |
|-|-|
| On a full disk, after a crash or a power failure | Stop it, delete `reserve`, and start it again. If the log still asks for space to copy the journal, free that much |
| On a full disk, with no `reserve` in the data folder | Stop it, free as much space as `reserve` takes, and start it again |
| With its memory already full, as when `STET_MEMORY` has been lowered | Start it with twice the memory that it was filled with, and take out runs before you lower that |

## What's proved

The rules are numbered as in NOTES.md. The proofs don't say that a request finishes, and they trust the
store, which is the library that saves the reels, to give back what it was given.

- **Joins (1 and 2).** Assembly joins two pieces at a time, each a run or runs that are already joined.
  Their overlap has three different signatures that aren't blank, and every frame in it matches. The
  two fit in no other such way. At that step, no piece of the reel has the overlap twice, and all that
  have it agree on what's around it.
- **Saved stretches (1 to 3).** Only such overlaps hold a stretch's runs together, so blanks alone never
  do. Every run that was assembled is whole and in order in a stretch, none is listed twice, and every
  position was scanned by some run. A join counts each position that the two pieces share once.
- **REEL (4).** Its listing has each position of each stretch once, in order. It names an image that
  was received for that position, with none sharper, and says MISSING only if there's none.
- **LOOP lines (8 and 9).** GAPS ends with one for every two of the reel's saved stretches that form
  a loop, once and in order, and has no other. Making the listing only reads the store.
- **RUN, WANT and IMAGE (5).** A frame is listed as wanted, and its image is recorded, exactly when it
  isn't blank and nothing as sharp has been received for the position where it lies in the saved
  stretch, whichever way its run was wound. An image is only taken from the run's own volunteer, and
  is recorded under the frame that it names, with the sharpness that the run listed.
- **Late requests (14).** An IMAGE or AMEND notes its run's serial number before it reads past its first
  line. The image is only recorded, and the amendment only planned, for a run with that number. That a
  new run never has the number of an earlier one is only tested.
- **Checksums (6).** An image's checksum is checked each time that it's saved or fetched, and it's
  proved that neither skips the check. FETCH only sends bytes that match the checksum which was
  recorded for that frame.
- **Restoring (15).** An IMAGE that isn't wanted only writes a file if it's from the run's own volunteer,
  and its bytes match the checksum that was recorded for that frame. That it writes one just when the
  file is damaged or gone is only tested.
- **Saving (7).** `OK saved` is only sent after the image's file and its record have been saved, and
  a RUN or AMEND is only confirmed once it has been saved or was already there. No change drops or
  replaces an image's record while its frame is there.
- **Amended frames and images (10).** Only the run's own volunteer can amend it. An AMEND replaces just
  the frames between left and right, and is skipped exactly when those are the frames that were sent.
  It numbers the new ones on from the run's highest, and removes the images of just the frames that
  went. Until a run is withdrawn, none of its numbers is given to another frame. WANT, IMAGE, REEL and
  FETCH all go by those numbers.
- **Amended stretches (11).** An AMEND assembles the reel just as a RUN does, from the same runs in the
  order that they're stored, with that one amended. That they're stored in the order that they arrived
  is only tested.
- **Deleting files (7, 10, 12 and 13).** A WITHDRAW or AMEND deletes nothing until its change has been
  saved. Before it's confirmed, it then asks for the file of every image that it took out to be
  deleted. Each deletion first asks the store whether any frame of any reel still has an image with
  those bytes, and only goes ahead if none has. It's only tested that each unneeded file then goes,
  that no other file does, and that no IMAGE or FETCH comes between the asking and the deleting.
- **Room (16).** Frames and images are only added after a check that room is left for removals. That the
  room is enough is only tested.
- **SLIPS** only reads the store. Which lines it lists is only tested.
- **WITHDRAW.** Only the run's own volunteer can withdraw it, and saving a RUN, AMEND or WITHDRAW takes
  out no other run.
- **Turns.** A RUN, AMEND or WITHDRAW waits for a turn at its reel before it reads or changes it. That
  turns come one at a time is only tested.
- **Requests.** Each is carried out for a volunteer whose token was accepted, with the names and numbers
  that were parsed from it.

No proof can show that a join is true of the film, since a repeat that no run has revealed looks just
like an overlap. Three steps that these rules rely on are also only tested: getting a long
computation's result back from another thread, passing each change or question to the store and its
answer back, and turning the connection's bytes into requests and the answers into bytes.

## What's checked as it runs

That assembly was given just the runs that the reel has when its stretches are saved isn't proved. So
before any change is saved, the store checks that each stored run is whole in exactly one stretch. It
also checks again that a stretch's runs cover it, and overlap by three different signatures. Whenever
a run is amended or loaded, it's checked that no two of its frames have the same number.

## What's only tested

These are checked by tests, and aren't proved.

- **Making joins.** Runs that should join do, and a stretch reads in the right direction. Joins are
  compared with the true positions on random reels that are full of repeats, all of which some run
  reveals, with the runs arriving in shuffled orders.
- **Assembly's shortcuts.** They give the same joins as a version that tries every pair. A few misreads
  don't get `ERR tangled`, on reels of 500 runs with no blanks or repeats.
- **SCAN, LOOSE and NEAR lines.** On the random reels, a scan that follows a SCAN line has to meet the
  rule for joining its stretch. It then closes the gap on a reel with no repeats, but doesn't always
  with them (NOTES.md).
- **Loops.** On random reels with target cards at both ends, scanned all through, a stretch in the
  wrong order is named in a LOOP line, and the remedy puts it right.
- **SLIPS.** Its lines are compared with a plain search of every two frames, on random reels with
  repeats and slips.
- **The whole server.** It's compared with a model that knows each frame's true position, as runs come
  and go and the power fails.
- **Amendments.** After random ones, a reel has the same stretches as a new one that's sent its runs
  as they stand, and new frames start with no image. FRAMES is compared with the same model. Other
  tests cover which refusal an AMEND gets, its limits, and images that arrive while it's carried out.
- **The images folder.** It holds just the files of the images that are kept. That's compared with both
  models, and tried when removals race with IMAGE, FETCH and each other, or meet a full disk or a file
  that won't go.
- **Running out of room.** Removals work with the memory full, on the built server, and with the disk
  full, on a simulated disk.
- **Working at once.** Several volunteers' requests all take effect, and their turns come one at a time
  and in order.
- **The rest.** Tests also cover parsing, which file an image goes in, that FETCH finds it, that a
  withdrawn run goes, the other replies' wording, and that confirmed writes survive crashes and disk
  faults.

The scripts in test/ and slow/ run the built server at its limits, where a RUN or AMEND takes up to
about 2 s, GAPS about 3 s, and SLIPS and FRAMES well under one. Deleting a full run's 20,000 files
takes about 2 s.

## Changing it

SPEC.md is the brief, NOTES.md has the rules, and AGENTS.md says where the code and the tests are. To
check a change, run `stet prove --thorough`, and then `stet test --thorough --scripts`.
