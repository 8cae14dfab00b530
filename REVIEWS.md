# Reviews

## 2027-01-08, at 6a0685f

One bug was found. Each character of a run below is a frame with that signature.

### Bug: a withdrawn run's image is saved into a new run of that name, and shuts out the sharp one

One volunteer replaces a blurry sitting while one of its images is still on its way.

1. On connection A, send the run x of reel r, 12345, with sharpness 10.
2. On A, send `IMAGE r x 3 3 6` with the SHA-256 of `blurry`, and then just the bytes `blurr`.
3. On connection B, `WITHDRAW r x` gets `OK`.
4. On B, send the rescan as the run x, 12345, with sharpness 90. All five images are wanted.
5. On A, send the last byte, `y`.

**The right answer** is `ERR missing`, with no file, and frame 3 still wanted. TICKET.md and README.md
say that an image that's still arriving when its frame is taken out leaves no file, and NOTES.md that
a run that's withdrawn and sent again is a new run. Without step 4, this is the ticket's case 7.

**The program** says `OK saved` and keeps the file. REEL lists the blurry image as `IMAGE 3 3 x 3 90`,
and WANT no longer lists 3. The real sharp image then gets `OK unneeded` and is thrown away.
`FETCH r x 3` gets `blurry`, after a restart too. If another volunteer had an image of sharpness 50 at
that position, REEL names the blurry one in its place. So rules 4 and 5 are broken with no warning.

### For the owner to decide

README.md or NOTES.md names each of these, at least in part. Each was seen, and could hurt a user.

- **One misread frame can split a whole reel.** A run of 3,000 frames and 20 good runs of 200 within it
  were one stretch. A second full scan with only frame 2,991 misread, which none of the 20 reach, made
  22 stretches. GAPS called all 20 LOOSE, for which README.md's advice is to rescan and withdraw them,
  and that now deletes their images. SLIPS found the frame, and one AMEND made the reel whole again.
- **A wrong order can be listed with no warning.** 123abcd and 6789123, the two ends of a reel with the
  same target cards, are joined end before start. LOOP only comes once bcd5678 is sent.
- **A damaged file can't be mended by sending its image again.** FETCH says `ERR damaged`, but REEL still
  names the image, no run is asked for it, and the good bytes get `OK unneeded`. Without a backup,
  NOTES.md's remedy is to withdraw the run, which deletes its good images too.
- **With memory full, more removals fail than README.md says.** At `STET_MEMORY=128M`, a WITHDRAW of 5,000
  images and an AMEND that only removed 7,999 were reset with no reply, twice each, and changed
  nothing. So was a WITHDRAW of 20,000 at 512M. At both sizes, even a run of 3 frames and no images
  couldn't be withdrawn from a reel of 99,500 frames.
- **An image can be accepted that's too large to fetch.** On an idle server with 128M, a 48 MiB image got
  `OK saved`, and its FETCH got `ERR down` after 30 s. With 256M, 64 MiB works.
- **A crash can leave most of a removal's files.** After a kill during an AMEND that removed 19,999
  images, the same AMEND got `OK 0`, and 16,985 of their files stayed. The ticket allows this, but
  rule 12 has no exception for it. SIGTERM and a dropped connection left none.

### What else was tried, with no bug found

- 1,500 drawn reels of 25 steps each, on six connections, against a separate model. They had repeats,
  blanks, backward runs, ties, slips and shared bytes. It checked REEL, WANT, SLIPS, LOOP, FETCH, that no
  allowed join was left unmade, and the listings and the images folder after a kill.
- Reels of up to 500 runs with misreads, long rows of blanks and repeating frames. Nothing took over 1 s.
- Up to 80 connections at once, with 20,000-frame runs and images of up to 10 MiB, at 128M and 512M.
- Strangers, another volunteer's run, odd names and numbers, CR LF, and requests that are cut short.
- Image files that are cut, grown, gone, linked or can't be written or deleted, a journal that's cut or
  damaged, odd and linked data folders, and two servers on one folder.
- Data saved by the build from before deletion (9809765), and going back to that build and forward again.

## 2027-01-08, a second review, at 71ec306

This looked where the first didn't, and found two more bugs. Neither loses data, and each needs a full
disk or a reel near its limits. The code hasn't changed, so the bug above is still there.

### Bug: once the disk is full, a run can't be withdrawn from a large reel

This was seen with the real main on the simulated disk of src/main.tests, and not on a real full disk.

1. Send the run x of reel r, 12345, and its five images.
2. Send 33 more runs to r, each of 3,000 frames with 16-digit signatures, and each overlapping the one
   before by 10. Wait a minute.
3. Fill the disk, with `disk.free_bytes = 0`.
4. Send `WITHDRAW r x`, or `AMEND r x 3 0 0`.

**The right answer** is that it succeeds, and the files go. README.md says that a full disk refuses a
RUN, AMEND or IMAGE that would add anything, and giving disk space back is what TICKET.md is for.

**The program** says `ERR down` and keeps all five files, on each of four tries over two minutes. The
request works once space is freed some other way. With 15 such runs and 500 KB free, it's the same.
With 10 such runs, on a disk that 100 KB images had filled, their run couldn't be withdrawn either.
With 9 or fewer it could, and in some other trials with 10 to 20, just the first try was refused.

### Bug: one misread frame gets `ERR tangled` on a reel with no look-alike frames

The film has the signatures 1 to 3,000, with no blanks or repeats, and is scanned about 30 times over.

1. Send 450 runs of 200 frames, which start at frames 1, 7, 13 and so on.
2. Send the whole film as the run a. The reel is one stretch.
3. Send the whole film as the run b, with frame 2,991 misread as `ffff`.

**The right answer** is b's listing, so that SLIPS and AMEND can mend the frame. The reel is within its
limits, where README.md says that a RUN takes up to about 2 s. NOTES.md says that `tangled` takes
thousands of look-alike frames, hundreds of runs that end in a repeat, or hundreds of blanks.

**The program** says `ERR tangled` after 8 s, each time, and doesn't keep b. Without the misread, b takes
0.4 s. With 100 short runs spread over the film, the misread b took 0.3 s, and with 250 it took 3 s.

It can refuse the cure, too. On a new reel, send a, a good b and the 450, amend b to have that misread,
and send a third whole scan, c, with frame 10 misread. SLIPS names b's slip, but the AMEND that mends it
and `WITHDRAW` of b both get `ERR tangled`. Mending c first gets round it, and nothing says so.

### For the owner to decide

- **A late AMEND can change a new run of the same name,** as the late IMAGE above does. With x as 12f45,
  `AMEND r x 2 4 1` and `3 50` were sent without the last newline. On another connection, x was
  withdrawn and sent again as abcde, with frame 3's image. The newline then made it ab3de, and deleted
  that image. No rule forbids this, but try it when the first bug is fixed.
- **A power failure on a full disk stops removals on small reels too.** With 41 reels of 3,000 frames on
  the simulated disk, WITHDRAW got `ERR down` after the restart, until space was freed by hand. The store
  won't write until it has room to copy its journal, and README.md doesn't say to keep that room.
- **Cards in the middle of a reel can hide missing film.** Of abcd123456123789e, the runs abcd123 and
  123789e make one stretch, abcd123789e, and GAPS only names its ends. So nobody is asked to scan 456,
  and no loop will ever close. README.md gives this limit, but its example is of a reel's two ends.
- **A run that ends in a retake can stay apart, whatever SCAN says.** 2341234 lies in just one place in
  1234123456789, but also fits before its start. They stayed two stretches after scans that followed
  GAPS, with no LOOSE, LOOP or DIFFER line. Withdrawing the short run mended it.
- **A client that closes its sending side may not get a large FETCH.** At `STET_MEMORY=256M`, 4 of 16
  that fetched a 20 MiB image at once got `ERR down`. All 16 got it when they left that side open.
- **Long names take more memory than README.md allows.** With 64 characters for the reel and the run, an
  image took about 320 bytes, and not 130.

### What else was tried, with no bug found

- Following GAPS's advice on 3,500 drawn films, against the true positions. All 2,000 that were plain, or
  had blanks, doubled frames or two-frame retakes, came out whole. Of 1,500 with longer retakes, cards or
  only 16 signatures, 11 stayed apart after 40 scans, and 10 had a run joined at the wrong copy of a
  repeat. The five of those that were read were within the limits that README.md and NOTES.md give.
- 2,500 reels with 250,000 images. Small requests stayed quick, and a restart after a kill took 1 s.
- Up to 12 slow assemblies at once, and 6 on one core. No other reel's request took over 0.25 s.
- A run and its 3,000 images sent without waiting for replies, ten slow 20 MiB uploads at 256M, an image
  that's too large, and stalled and idle clients.
- Every connection busy, with limits of 256 and 1,024 open files. With only 64, some got `ERR down`.
- A restart with the memory full, and one with the images folder gone.
