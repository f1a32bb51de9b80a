# Reviews

## 2027-01-08, of 3057dbe
One bug, of speed. No wrong answer, lost data or panic was found.

Tried, from a separate program that imports the package:
- 5,000 random histories of 300 calls, with up to eight jobs and odd names (empty, with a zero byte, two spellings of "é", at a record's edge). Each was compared with plain sets of what had been read, and with a twin that kept being reopened.
- Files that grow and shrink across each level of the tree of blocks, offsets of 2^56, and a 4.3 GB file through an image.
- Long histories, of 200,000 rounds each: a log that's read and appended to, two files that feed each other, one scratch name, and a calibration that's replaced under running jobs. Each was then listed and reopened, and its log, one of the two files and its calibration were withdrawn.
- The time to append to results that were made in different ways, and the gaps below.

### Bug: appending to results takes quadratic time, though the jobs share their ancestry
Input, with each job finished after its step:
1. Save "standard 1" to "standard n" and "counts 1" to "counts n", from jobs that read nothing.
2. A job reads every standard, and saves "calibration".
3. One job reads calibration. Then, for each i, it reads "counts i" and saves "age i".
4. A job reads every age, and saves "summary".
5. For each i, a new job reads calibration and appends one byte to "age i".

Right answer: step 5 takes well under a second. README.md says that a write is slow "only when the job has a large ancestry that the file's recent writers don't share", and that using one job for each result avoids it. Here each result has its own job in step 5, and all that it reads is the very calibration that the file's only writer read. For n = 60,000, step 5 takes 0.08 s if step 3 has one job for each age, and 0.05 s if step 5 saves.

What it did: step 5 took 0.8 s for n = 5,000, 3.2 s for 10,000, 15 s for 20,000 and 272 s for 60,000.

### Gaps for the owner to decide
README.md or NOTES.md names each, and each was seen. The first four start from the ticket's files: counts and calibration make ratio, which makes ages, and calibration and quartz make dose. In the first three, contaminated results go to the other lab with no warning.

1. **A sample that was corrected by a draft keeps its results.** A job reads counts and saves "draft", which is renamed to counts. `withdraw("counts")` returns just counts. Ratio and ages stay, stale, and the image holds their bytes and the name "counts". A second `withdraw` fails as missing. Had the job saved straight to counts, all three would have gone.
2. **A sample that was removed can't be withdrawn.** After `remove("counts")` both calls fail as missing, as the ticket asks. Ratio and ages stay, fresh, and can only be found by asking every file for its sources.
3. **A running job can bring a withdrawn result back.** A job reads ages, counts is withdrawn, and the job saves those bytes as "late". Late is fresh, the image holds the bytes and the name "counts" again, and `withdraw("counts")` fails as missing.
4. **A withdrawn result can still be named in an image,** though the ticket says that nothing is left. Make "report" from dose, append to dose from ages, and withdraw counts. Dose is among the names returned, but the image names it, and a new dose is at generation 2.
5. **Keeping the old calibration by a rename hides the correction.** Rename it to "calibration.old" and save a new one, and nothing needs redoing. Likewise, after counts is renamed to "counts.old" and saved anew, withdrawing counts leaves the old measurements and their results.
6. **A job from another file system is taken for a local one.** Open an image, and start a job in each of the two. The original's job reads counts there, and saves "x" in the opened one. That succeeds, and x's one source is quartz, which the other job had read.
7. **A result that's stored inside its source stays fresh** when a later job reads the file and overwrites the measurement.
8. **Fresh work can be called stale.** One job that corrects counts and then quartz leaves quartz stale, though nobody can redo a measurement. Reusing a scratch name makes the earlier sample's result stale.
9. **Appending is also quadratic where the ancestry isn't shared.** README.md's example took 8 s for 20,000 results. Its advice to use one job for each result doesn't help if those jobs read a calibration made from 20,000 standards: that took 17 s.
