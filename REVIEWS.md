# Reviews

## 2027-01-08, after taking back a confirmation (25cbc0f)

I read the code, and tried these on the built server:

- The ticket's cases 1 to 6 (5 without editing the duty), strangers, repeats, 16 take-backs at once, a kill
  during writes, a data file cut short, unknown fields, and dates from the year 0 to 9999.
- About 3,600 random clubs, with 110,000 plans and 11,000 take-backs, each take-back compared with a model
  of my own. No request got a 500, and no refusal that I compared had changed anything.
- The largest club, with the longest non-ASCII text. Its plan took up to 2 s, and a restart 4 s.

I didn't move the clock, or open data from older releases. I found no bug in taking back itself, and two
in the plan. Both need a duty with `people_needed` above 1.

### Bugs

In each, today is 2027-01-08, and everyone has a limit of 5 and no exams. The duty needs two people, one
watch and one performance, and only Ann and Di are qualified.

**1. The plan lets a duty go short for a year, and proposes nobody, though someone is free.**

- Input: Ann leaves on 2027-06-15, Di on 2028-06-15, Bo on 2029-06-15, and Cy and Ed on 2030-06-15. The
  duty is weekly from 2026-12-04. Agree Bo's handover and Cy's, both replacing Di, and `GET /plan`.
- Right answer: someone learns it by Ann's last day, such as Ed on 2027-06-04 and 2027-06-11. SPEC.md has
  the service pick the last chances before a duty has too few people, and README.md says that the plan
  proposes the handovers that can't wait. Before Cy's was agreed, it did propose those days.
- What it did: both handovers are `on_time` on 2028-06-02 and 2028-06-09, and there's no proposal. The flag
  is `short` with `unfilled` empty, so it names no leaver and no reason. No session is planned before Ann
  leaves, and `days=730` gives the same.
- Taking back leads here too, with one open handover. Bo finishes a handover from Ann, and Cy's is agreed
  to replace Bo. Take back Bo's performance and call his handover off. The plan has only Cy, in June 2028,
  and the same flag. Call off Cy's as well, and it proposes Ed for June 2027.

**2. Whether a last chance is proposed depends on the order in which members joined.**

- Input: Ann leaves on 2028-06-15, Bo on 2028-12-15, Di on 2029-06-15, and Cy and Ed on 2031-06-15. Bo is
  admitted before Cy. The duty is yearly from 2025-04-10. Agree Bo's handover and Cy's, both replacing Ann,
  and `GET /plan?days=730`.
- Right answer: it proposes Ed for Di, on 2028-04-10 and 2029-04-10. Di's leaving would leave only Cy, and
  the last chance to begin is within the plan's days. That's just what it proposes if Cy is admitted
  before Bo, and nothing else differs.
- What it did: there's no proposal, and the flag is `awaiting_practice` with nothing unfilled, so that last
  chance passes without a word. With `days=1000` the flag is `short`, still with no proposal or reason.

### For the owner to decide

NOTES.md gives each of these as deliberate. I tried them, and they could hurt a club.

- **The forecast can still call a duty safe on a mistaken confirmation.** Bo is wrongly qualified, and
  confirms both of Cy's steps. Ann takes back all of Bo's practice. Cy stays qualified, the duty is known
  through 2030-06-15, and it has no flag. Nothing points out that only Bo ever vouched for Cy.
- **A done handover doesn't always reopen as the ticket says.** If Ann has since lowered her limit to 0,
  she isn't assigned the duty. If Bo also now leaves on her last day, his handover comes back `called_off`,
  and the duty is assigned to nobody. The reply is 200, and doesn't say why.
- **A duty can be called `about_to_be_lost` when one agreement would save it.** After a chain of two
  handovers is taken back, Bo (limit 1) can be assigned the duty without knowing or learning it. With
  nobody else free, the reason is `successors_taken`, though this very duty is all that fills his limit.
  Agreeing his handover is accepted, and the flag becomes `awaiting_practice`.

## 2027-01-08, a second look at the same code (12a5bf9)

I read the code, and tried what the review above didn't. To move the clock, I built a scratch copy that
differs only in `main`, which shifts the clock and serves on one core.

- **Time passing.** 75 random clubs, for up to four years, with a stop or a kill between days. Profiles,
  handovers, bookings, booking them all, agendas and forecasts matched a model of my own, over about
  100,000 steps. No plan got a 500, or counted on a day that had passed.
- **Older releases' data.** Random clubs that c0d6a9e, 7516512 and 90f6b27 had saved opened unchanged, and
  then matched that model too.
- **Plans** of about 84,000 small clubs, either with their members and duties in two orders, or before and
  after their proposals were agreed.
- **Input and callers.** Skills in several scripts, malformed bodies, deleting an account, the limit of 20
  clubs, idempotency keys, races for one day or one member's room, and README.md's example.
- **Size.** A full club with 18,000 confirmations. Its plan took 0.7 s, and booking it all 0.3 s.

I found two more bugs, both in the plan's flags. The two above haven't been mended.

### Bugs

In each, today is 2027-01-08, and a duty needs one watch and one performance. Everyone has a limit of 5
and no exams, unless it says otherwise.

**3. Agreeing one duty's proposal clears another duty's `about_to_be_lost`, until it's too late.**

- Input: Ann leaves on 2029-06-15. Bo leaves on 2031-06-15, has a limit of 1, and has exams for all of April
  2029. Certificate and Domain are yearly from 2025-04-10, each needs one person, and only Ann is qualified.
  `GET /plan` proposes Bo for Certificate, on 2027-04-10 and 2028-04-10, and flags Domain `about_to_be_lost`
  with `successors_taken`. Agree that proposal, and `GET /plan` again.
- Right answer: Domain keeps its flag. The club did just what the plan said, and Domain is no safer. It can
  still be saved, if Bo raises his limit and watches on 2027-04-10. SPEC.md has the service flag knowledge
  that's about to be lost, and README.md says that agreeing a handover clears no flag. NOTES.md does let a
  place wait when there's nobody to choose, but Domain had nobody before the agreement either.
- What it did: Domain has no flag, and isn't in the plan at all. It still has none on 2027-04-10. The flag
  comes back on 2027-04-11, the day after Bo's last chance to begin, with `no_common_days`. Raising his
  limit then no longer helps.

**4. A duty is flagged `short` though the plan never leaves it short.**

- Input: Ann leaves on 2028-06-15, Di on 2028-12-15, and Bo and Cy on 2031-06-15. The duty is yearly from
  2025-10-01 and needs two people, and only Ann and Di are qualified. Agree Bo's handover, replacing Di.
  Confirm his watch on 2026-10-01, and book his performance for 2027-10-01, with Di. `GET /plan` proposes
  Cy for Ann, on 2027-10-01 and 2028-10-01.
- Right answer: `awaiting_practice`. When Ann leaves there are Di and Bo, and when Di leaves there are Bo
  and Cy. README.md gives `short` for a duty that's short of people for a time.
- What it did: the flag is `short`, with nothing unfilled, and stays so once Cy's handover is agreed. Agree
  instead that Bo replaces Ann and Cy replaces Di, and it's `awaiting_practice`, with the very same days.
  Unlike bug 2, this needs only one agreed handover, and happens whichever of the two joined first.

### For the owner to decide

The first two follow from rules in NOTES.md, and the third has no rule there. Each could hurt a club.

- **A further successor's exams don't bring their proposal forward.** Only Ann knows a yearly duty (April
  10), and she leaves on 2027-06-15. Bo, who leaves on 2029-06-15, is to perform on 2027-04-10. Cy stays
  until 2031, but has exams in April 2028, so he must watch on 2027-04-10. January's plan says only
  `awaiting_practice`, since a newcomer who is always free would have time. With Bo qualified, on 2027-04-11
  it says `about_to_be_lost`. With `days=730`, January's plan does propose Cy.
- **Nobody follows an agreed successor whose leaving only makes a duty short.** That duty now needs two
  people, Di knows it too and stays until 2031, Bo leaves on 2028-06-15, and Cy has no exams. Cy could watch
  on 2027-04-10 and be ready in time, but isn't proposed, even with `days=730`. On 2027-04-11 he's proposed
  `late`, and the duty will be short for ten months.
- **A `late` handover keeps its place from someone who could be on time.** A weekly duty needs two people,
  and Ann leaves on 2027-06-15. Bo is agreed to replace her, and then adds exams until the end of 2027. The
  plan has him `late` and the duty `short`, with nothing unfilled. Ed is free, but is proposed for June only
  if Bo's handover is called off.
