# Microfilm runs joined up

A TCP server that assembles a microfilm reel from volunteers' unnumbered scanning runs. A volunteer
lists a run's frames, and the server finds where the run overlaps the others, whichever way it was
wound. It asks only for the images that are new or sharper. It lists the joined stretches in order,
and says where another scan would join them. NOTES.md has the decisions behind the rules.

## Running it

    stet build
    TOKENS=ann:a-long-random-token-for-ann tmp/main --listen 127.0.0.1:7000 --data data

TOKENS has a `name:token` pair for each volunteer, with commas between them. Make each token from 16
random bytes. There's no encryption, so use a tunnel across the Internet. The reels are kept in the
`--data` folder, and their images in its images/, so back that up too.

Here are two runs, of which the second was wound backward, and one image. In bash:

    exec 3<>/dev/tcp/127.0.0.1/7000
    printf '%s\n' 'HELLO a-long-random-token-for-ann' \
      'RUN census monday 5' 'a1 50' 'b2 50' blank 'c3 50' 'd4 50' \
      "IMAGE census monday 2 b2 4 $(printf scan | sha256sum | cut -c-64)" >&3
    printf scan >&3
    printf '%s\n' 'RUN census friday 5' 'e5 40' 'd4 40' 'c3 40' blank 'b2 40' \
      'REEL census' 'GAPS census' >&3
    timeout 1 cat <&3

The second RUN is asked for its frames 1, 2 and 3, but not for the blank or the duller b2. The
replies end with:

    OK 9
    STRETCH 1 6
    RUN monday 1 5
    RUN friday 6 2
    MISSING 1 a1
    IMAGE 2 b2 monday 2 50
    BLANK 3
    MISSING 4 c3
    MISSING 5 d4
    MISSING 6 e5
    OK 2
    SCAN 1 BEFORE 4 1
    SCAN 1 AFTER 4 6

## The protocol

A request is a line of words. The reply is `OK …` or `ERR word`, and a *listing* is `OK n` followed
by n lines. Frames, positions and stretches count from 1.

| Request | Reply |
|-|-|
| `HELLO token`, which comes first | `OK volunteer` |
| `RUN reel run n`, then a line for each frame: `signature sharpness` or `blank` | A listing of the frames whose images are wanted |
| `WANT reel run` | The same listing, as it is now |
| `IMAGE reel run frame signature size sha256`, then `size` bytes | `OK saved` or `OK unneeded` |
| `REEL reel` | A listing of the stretches |
| `GAPS reel` | A listing of where to scan |
| `FETCH reel run frame` | `OK size sha256`, then the image's bytes |
| `WITHDRAW reel run` | `OK`, once the run and its images are out of the reel |

The client names reels and runs, with up to 64 letters, digits, `-`, `_` and `.`. A reel's first run
creates it. A signature is a number of up to 16 hex digits, and a sharpness is 0 to 65535, where
higher is sharper. An image may have 64 MiB, a run 20,000 frames, and a reel 500 runs with 100,000
frames between them. Only a run's own volunteer may send its images or withdraw it.

| In REEL | Meaning |
|-|-|
| `STRETCH stretch size` | The lines up to the next STRETCH are about this stretch |
| `RUN run first last` | The positions of the run's first and last frames |
| `IMAGE position signature run frame sharpness` | The image to use here, which FETCH gets |
| `MISSING position signature` | No image has been received yet |
| `BLANK position` | A blank frame |

| In GAPS, where a side is `BEFORE` or `AFTER` | Meaning |
|-|-|
| `SCAN stretch side from to` | Scan these positions again, and carry on past that end until you've covered another stretch's SCAN positions. Either direction will do |
| `LOOSE stretch side` | No part of this stretch will do for a join, since it has too few different frames, is all repeated elsewhere, or would fit in two ways. Cover its frames with a longer run, and withdraw it |
| `NEAR stretch side other other-side shared` | A guess at which end comes next, from `shared` frames that weren't enough for a join |

Stretch numbers and positions can change with any RUN or WITHDRAW, and so can what's wanted.

src/rejection.stet explains each `ERR` word but two. `token` means that HELLO was missing or wrong.
After `down`, or no reply, a write may or may not have been saved, and it's safe to send it again.
The server closes the connection after `bad`, `token` and `down`, and after five idle minutes.

## What's proved

- The rule that allows a join needs an overlap of three different signatures that aren't blank, in
  which every frame matches. The two pieces fit in no other such way, no piece has that overlap
  twice, and all the pieces that have it agree on what's around it. So blanks alone never join.
- After assembly, every run is whole and in order in a stretch, and none is listed twice. A join
  counts each position that the two pieces share once.
- The image that's chosen for a position was received for it, and none that was is sharper.
- A frame's image is wanted exactly when it isn't blank, and nothing as sharp has been received for
  its position.

An image's checksum is checked each time that it's saved or fetched, and it's proved that neither
skips the check. Before any change is saved, the store checks that each run is whole in exactly one
stretch, that no run has been altered, and that no image has been lost without its run.

The rest is only tested: that runs which should join do, the direction of a stretch, GAPS, parsing
and the wording of replies, that each request reaches the right rule, who may do what, volunteers
working at once, and that confirmed writes survive crashes and disk faults. test/run.py and
slow/full-reel.sh run the built server at its limits, where a RUN takes up to about 1.5 s.
