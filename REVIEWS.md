# Reviews

## 2027-01-08, of 3057dbe
One bug, of speed. No wrong answer, lost data or panic was found.

Tried, from a separate program that imports the package:
- 5,000 random histories of 300 calls, with up to eight jobs and odd names (empty, with a zero byte, two spellings of "é", at a record's edge). Each was compared with plain sets of what had been read, and with a twin that kept being reopened.
- Files that grow and shrink across each level of the tree of blocks, offsets of 2^56, and a 4.3 GB file through an image.
- Long histories, of 200,000 rounds each: a log that's read and appended to, two files that feed each other, one scratch name, and a calibration that's replaced under running jobs. Each was then listed and reopened, and its log, one of the two files and its calibration were withdrawn.
- The time to append to results that were made in different ways, and the gaps below.

### Bug: appending to results takes quadratic time, though the jobs share their ancestry
Input, with each job finished after its step:
1. Save "standard 1" to "standard n" and "counts 1" to "counts n", from jobs that read nothing.
2. A job reads every standard, and saves "calibration".
3. One job reads calibration. Then, for each i, it reads "counts i" and saves "age i".
4. A job reads every age, and saves "summary".
5. For each i, a new job reads calibration and appends one byte to "age i".

Right answer: step 5 takes well under a second. README.md says that a write is slow "only when the job has a large ancestry that the file's recent writers don't share", and that using one job for each result avoids it. Here each result has its own job in step 5, and all that it reads is the very calibration that the file's only writer read. For n = 60,000, step 5 takes 0.08 s if step 3 has one job for each age, and 0.05 s if step 5 saves.

What it did: step 5 took 0.8 s for n = 5,000, 3.2 s for 10,000, 15 s for 20,000 and 272 s for 60,000.

### Gaps for the owner to decide
README.md or NOTES.md names each, and each was seen. The first four start from the ticket's files: counts and calibration make ratio, which makes ages, and calibration and quartz make dose. In the first three, contaminated results go to the other lab with no warning.

1. **A sample that was corrected by a draft keeps its results.** A job reads counts and saves "draft", which is renamed to counts. `withdraw("counts")` returns just counts. Ratio and ages stay, stale, and the image holds their bytes and the name "counts". A second `withdraw` fails as missing. Had the job saved straight to counts, all three would have gone.
2. **A sample that was removed can't be withdrawn.** After `remove("counts")` both calls fail as missing, as the ticket asks. Ratio and ages stay, fresh, and can only be found by asking every file for its sources.
3. **A running job can bring a withdrawn result back.** A job reads ages, counts is withdrawn, and the job saves those bytes as "late". Late is fresh, the image holds the bytes and the name "counts" again, and `withdraw("counts")` fails as missing.
4. **A withdrawn result can still be named in an image,** though the ticket says that nothing is left. Make "report" from dose, append to dose from ages, and withdraw counts. Dose is among the names returned, but the image names it, and a new dose is at generation 2.
5. **Keeping the old calibration by a rename hides the correction.** Rename it to "calibration.old" and save a new one, and nothing needs redoing. Likewise, after counts is renamed to "counts.old" and saved anew, withdrawing counts leaves the old measurements and their results.
6. **A job from another file system is taken for a local one.** Open an image, and start a job in each of the two. The original's job reads counts there, and saves "x" in the opened one. That succeeds, and x's one source is quartz, which the other job had read.
7. **A result that's stored inside its source stays fresh** when a later job reads the file and overwrites the measurement.
8. **Fresh work can be called stale.** One job that corrects counts and then quartz leaves quartz stale, though nobody can redo a measurement. Reusing a scratch name makes the earlier sample's result stale.
9. **Appending is also quadratic where the ancestry isn't shared.** README.md's example took 8 s for 20,000 results. Its advice to use one job for each result doesn't help if those jobs read a calibration made from 20,000 standards: that took 17 s.

## 2027-01-08, of cc8c5c1
Two bugs, both of speed. No wrong answer, lost data or panic was found. The code hasn't changed since the review above, so its bug is still open. That one appends to many files, and these append to one.

Tried, in a scratch copy and from a separate program:
- Every history of up to four calls, by two jobs on two names, from the point where one job has read the first file and saved the second. That's 1.2 million, each compared with tests/model.tests.
- 720,000 random calls against that model, steered to keep files fresh so that updates in place pile up, with a reopening on the side after each.
- 20,000 file systems that were each forged one field at a time, 150 times over, going on from every forgery that opened and with ordinary work in between.
- 200,000 running jobs that share one input and one output, under renames, replacements and a withdrawal.
- The memory that README.md gives for a million files and for images, which is about right.
- demo/keep.stet with its image behind a link, cut short, empty, doubled or a folder, and 30 runs at once.
- The time to append to one file that has been read, and the gaps below.

### Bug: gathering results into a table takes minutes, unless it's in the order that they were made
Input, with each job finished after its step:
1. Save "counts 1" to "counts n", from jobs that read nothing.
2. One job, for each i, reads "counts i" and saves "age i".
3. A job that has read nothing saves a heading as "table".
4. A job reads table, and writes nothing.
5. For each i in shuffled order, as if sorted by age, a new job reads "age i" and appends one byte to table.

Right answer: step 5 takes about a second. README.md says that a write is slow "only when the job has a large ancestry that the file's recent writers don't share". Here all the ages come from one job, so nearly every writer shares its ancestry with one of the last few. For n = 160,000, step 5 takes under 1 s if the order is forward or reversed, or if step 4 is left out.

What it did: step 5 took 1.5 s for n = 10,000, 21 s for 40,000 and 331 s for 160,000.

### Bug: a pool of workers takes minutes to write a log that was once read
Input:
1. Save "counts 1" to "counts n" and a heading as "log", from jobs that read nothing.
2. A job reads log, saves "report" and is finished.
3. Start k jobs. For each i, the next of them in turn reads "counts i" and appends its one byte to log.

Right answer: step 3 takes under a second, as it does at each size below if step 2 is left out. A job has read just one more file since its own last append, k writes before. README.md's warning about recent writers could be stretched to cover this, but any number of jobs may run at once, and one look at a log shouldn't make writing it hundreds of times slower.

What it did: with 64 jobs, step 3 took 3.7 s for n = 25,000, 13 s for 50,000 and 66 s for 100,000. With 128 jobs it took 162 s for 200,000. For n = 100,000, 16 jobs took 12 s, and four took 0.3 s.

### More gaps for the owner to decide
NOTES.md names each, and each was seen, starting from the ticket's files.

10. **A result can depend on a file without having it as a source.** A job saves the size of counts, from `details`, as "total". Total stays fresh when counts grows, and stays when counts is withdrawn. Likewise a job that looks for an optional "override", finds none and saves ages leaves ages fresh when the override arrives.
11. **A write that changes nothing can get a calibration withdrawn.** A job reads counts and appends no bytes to calibration. Nothing is stale, but `withdraw("counts")` then deletes calibration too. `made_from` is the only warning.
12. **A measurement can be stuck as stale, and so can all that's redone from it.** A job reads counts and saves a correction, and another overwrites a byte without reading. After a further correction in place, and redoing ratio and ages, all three still need redoing. The way out is to save counts from a job that hasn't read it.
13. **So can a calibration whose draft was edited.** Make "draft" from calibration, make "draft.tmp" from draft, rename that over draft, as an editor would, and rename draft over calibration. Calibration itself then needs redoing.
14. **Gap 3 also holds for a job that read no withdrawn file.** A job reads ages, ages is removed, and counts is withdrawn, which returns counts and ratio. What the job then saves is fresh and has counts as a source, and a new counts is at generation 2. README.md only warns of a job that "has read a withdrawn file".
15. **`sources` can give two calibrations the same name and generation.** Rename a draft over calibration, remove it, save a new one, and append to dose from that. Dose lists "calibration", generation 1, twice, once as deleted.
16. **A full disk can't redo a stale result,** even with as many bytes as it had. Opening its image with a larger capacity gets round that.
