# Reviews

## 2027-01-08, at 6a0685f

One bug was found. Each character of a run below is a frame with that signature.

### Bug: a withdrawn run's image is saved into a new run of that name, and shuts out the sharp one

One volunteer replaces a blurry sitting while one of its images is still on its way.

1. On connection A, send the run x of reel r, 12345, with sharpness 10.
2. On A, send `IMAGE r x 3 3 6` with the SHA-256 of `blurry`, and then just the bytes `blurr`.
3. On connection B, `WITHDRAW r x` gets `OK`.
4. On B, send the rescan as the run x, 12345, with sharpness 90. All five images are wanted.
5. On A, send the last byte, `y`.

**The right answer** is `ERR missing`, with no file, and frame 3 still wanted. TICKET.md and README.md
say that an image that's still arriving when its frame is taken out leaves no file, and NOTES.md that
a run that's withdrawn and sent again is a new run. Without step 4, this is the ticket's case 7.

**The program** says `OK saved` and keeps the file. REEL lists the blurry image as `IMAGE 3 3 x 3 90`,
and WANT no longer lists 3. The real sharp image then gets `OK unneeded` and is thrown away.
`FETCH r x 3` gets `blurry`, after a restart too. If another volunteer had an image of sharpness 50 at
that position, REEL names the blurry one in its place. So rules 4 and 5 are broken with no warning.

### For the owner to decide

README.md or NOTES.md names each of these, at least in part. Each was seen, and could hurt a user.

- **One misread frame can split a whole reel.** A run of 3,000 frames and 20 good runs of 200 within it
  were one stretch. A second full scan with only frame 2,991 misread, which none of the 20 reach, made
  22 stretches. GAPS called all 20 LOOSE, for which README.md's advice is to rescan and withdraw them,
  and that now deletes their images. SLIPS found the frame, and one AMEND made the reel whole again.
- **A wrong order can be listed with no warning.** 123abcd and 6789123, the two ends of a reel with the
  same target cards, are joined end before start. LOOP only comes once bcd5678 is sent.
- **A damaged file can't be mended by sending its image again.** FETCH says `ERR damaged`, but REEL still
  names the image, no run is asked for it, and the good bytes get `OK unneeded`. Without a backup,
  NOTES.md's remedy is to withdraw the run, which deletes its good images too.
- **With memory full, more removals fail than README.md says.** At `STET_MEMORY=128M`, a WITHDRAW of 5,000
  images and an AMEND that only removed 7,999 were reset with no reply, twice each, and changed
  nothing. So was a WITHDRAW of 20,000 at 512M. At both sizes, even a run of 3 frames and no images
  couldn't be withdrawn from a reel of 99,500 frames.
- **An image can be accepted that's too large to fetch.** On an idle server with 128M, a 48 MiB image got
  `OK saved`, and its FETCH got `ERR down` after 30 s. With 256M, 64 MiB works.
- **A crash can leave most of a removal's files.** After a kill during an AMEND that removed 19,999
  images, the same AMEND got `OK 0`, and 16,985 of their files stayed. The ticket allows this, but
  rule 12 has no exception for it. SIGTERM and a dropped connection left none.

### What else was tried, with no bug found

- 1,500 drawn reels of 25 steps each, on six connections, against a separate model. They had repeats,
  blanks, backward runs, ties, slips and shared bytes. It checked REEL, WANT, SLIPS, LOOP, FETCH, that no
  allowed join was left unmade, and the listings and the images folder after a kill.
- Reels of up to 500 runs with misreads, long rows of blanks and repeating frames. Nothing took over 1 s.
- Up to 80 connections at once, with 20,000-frame runs and images of up to 10 MiB, at 128M and 512M.
- Strangers, another volunteer's run, odd names and numbers, CR LF, and requests that are cut short.
- Image files that are cut, grown, gone, linked or can't be written or deleted, a journal that's cut or
  damaged, odd and linked data folders, and two servers on one folder.
- Data saved by the build from before deletion (9809765), and going back to that build and forward again.
