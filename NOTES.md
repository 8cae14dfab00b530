# Notes

## Open questions
None.

## Rules that must always hold
The code and README.md cite these by number.

1. Runs are joined only on a long enough overlap that fits in just one place. Every frame in it has to
   match exactly, and it's long enough if it has three different signatures that aren't blank.
2. Blank frames alone never join anything.
3. Every frame that I scanned is in a stretch, in order, and each position appears once.
4. Each position shows the sharpest image that was completely received for it.
5. I'm asked for an image exactly when its frame isn't blank, and it's new or sharper than the one that
   the server has. One that's equally sharp isn't wanted, and a sharper frame that has only been listed
   doesn't count.
6. An image that was cut short or damaged is never used.
7. Once the server has confirmed my run, my amendment or my image, a crash doesn't lose it.
8. GAPS tells me of every two stretches that form a loop, once, and of no others, whichever way their
   runs were wound.
9. The warning of a loop changes no join, no position and no request for an image.
10. Amending my run never loses the image of a frame that stays, or shows an image for any frame but
    the one it was sent for.
11. An amended reel has just the stretches that it would have had if I'd sent the run that way at
    first.
12. Once my WITHDRAW or AMEND is confirmed, the images that it took out no longer fill the disk. There
    are three exceptions:
    - A crash may leave some of their files, and sending the request again doesn't delete them.
    - A file that's shared with an image that stays is kept, since rules 7 and 10 outrank this one.
    - A file that can't be deleted stays, and isn't tried again.
13. A WITHDRAW or AMEND that's refused, or that changes nothing, deletes no file.
14. An IMAGE or AMEND never touches any run but the one that had the name when its first line was read.
    If none had, or that run is withdrawn before the request is carried out, it gets `ERR missing`,
    whatever run has the name by then.
15. Restoring a file only ever puts back the bytes that were confirmed for that frame.
16. A full disk or full memory doesn't stop me from taking out a run or frames, within the limits that
    README.md gives.

## Other rules

### Runs
- The scanner says whether a frame is blank, and how sharp it is. The server doesn't look inside an
  image.
- Sending a RUN again, as the run now stands, changes nothing, and lists what's still wanted. But a run
  that's withdrawn and sent again is a new run, so it's the youngest, and its frames count from 1.
- An AMEND that changes anything replaces every frame between left and right, even those that were
  sent just as they stood. They get numbers that the run has never used, and their images are wanted
  again.
- A reel whose runs have all been withdrawn is listed as empty.

### Joins
- A blank frame keeps its position, and only matches another blank.
- A row of frames that reads the same both ways is in two places, so it doesn't count for a join or for
  SLIPS.
- If a later run shows that an overlap also fits elsewhere, the join is undone. A wrong order is
  worse than a gap.
- Pieces that fit in two ways stay apart, even if one way is a known repeat. With a character for each
  frame, 0123a123 and 123a123z may be from 0123a123z, or from 0123a123a123z. So where a piece ends in
  a repeat, the joins can depend on the order of the runs. Rarely, a new run then splits a stretch, or
  a scan that followed GAPS leaves a gap.
- A stretch reads the way that most of its runs were wound, or on a tie, the way of its earliest run.
  Nothing tells the order of separate stretches, so they're listed oldest first.
- A SCAN line names the fewest frames that are in one place, fit their stretch in one way, and reach
  past every other stretch that seems to overlap that end.
- In each of a loop's two overlaps, every frame matches, there are three different signatures that
  aren't blank, and neither stretch lies wholly inside the other. It doesn't matter whether an
  overlap also occurs elsewhere, or whether the two stretches also fit in other ways.

### Images
- An image that isn't needed is discarded without being checked. It leaves no file, and nor does one
  that's outdone by a sharper one while it's arriving.
- A FETCH that comes just as its frame is taken out gets the whole image or `ERR missing`.
- Nothing searches for damaged files, so REEL names an image whose file is damaged, and WANT doesn't
  ask for it. The log names the file when a FETCH finds it. For an IMAGE that would restore it, a file
  that can't be read counts as damaged.
- A WITHDRAW or AMEND succeeds even if a file that it would delete has already gone.

### Waits and limits
- A reel's RUNs, AMENDs and WITHDRAWs take turns, so each waits for those that came before it. Its
  other requests, and other reels, don't wait for them.
- A RUN, AMEND, WITHDRAW, GAPS or SLIPS that needs over 8 s of processor time gets `ERR tangled`, and
  changes nothing. That takes thousands of look-alike frames in a row, or a large reel on which
  hundreds of runs begin or end in the same repeat, or many stretches end in hundreds of blanks.
- An AMEND that has lines and changes anything counts as an addition when room is short, even if it
  takes out more frames than it adds.
- When memory is short, a large IMAGE, FETCH, REEL, GAPS, SLIPS or FRAMES waits for some, and gets
  `ERR down` if none comes in 30 to 60 s. A client that then reads none of a large reply for 2 s may
  be cut off.
