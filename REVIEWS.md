# Reviews

## 2027-01-08, after taking back a confirmation (25cbc0f)

I read the code, and tried these on the built server:

- The ticket's cases 1 to 6 (5 without editing the duty), strangers, repeats, 16 take-backs at once, a kill
  during writes, a data file cut short, unknown fields, and dates from the year 0 to 9999.
- About 3,600 random clubs, with 110,000 plans and 11,000 take-backs, each take-back compared with a model
  of my own. No request got a 500, and no refusal that I compared had changed anything.
- The largest club, with the longest non-ASCII text. Its plan took up to 2 s, and a restart 4 s.

I didn't move the clock, or open data from older releases. I found no bug in taking back itself, and two
in the plan. Both need a duty with `people_needed` above 1.

### Bugs

In each, today is 2027-01-08, and everyone has a limit of 5 and no exams. The duty needs two people, one
watch and one performance, and only Ann and Di are qualified.

**1. The plan lets a duty go short for a year, and proposes nobody, though someone is free.**

- Input: Ann leaves on 2027-06-15, Di on 2028-06-15, Bo on 2029-06-15, and Cy and Ed on 2030-06-15. The
  duty is weekly from 2026-12-04. Agree Bo's handover and Cy's, both replacing Di, and `GET /plan`.
- Right answer: someone learns it by Ann's last day, such as Ed on 2027-06-04 and 2027-06-11. SPEC.md has
  the service pick the last chances before a duty has too few people, and README.md says that the plan
  proposes the handovers that can't wait. Before Cy's was agreed, it did propose those days.
- What it did: both handovers are `on_time` on 2028-06-02 and 2028-06-09, and there's no proposal. The flag
  is `short` with `unfilled` empty, so it names no leaver and no reason. No session is planned before Ann
  leaves, and `days=730` gives the same.
- Taking back leads here too, with one open handover. Bo finishes a handover from Ann, and Cy's is agreed
  to replace Bo. Take back Bo's performance and call his handover off. The plan has only Cy, in June 2028,
  and the same flag. Call off Cy's as well, and it proposes Ed for June 2027.

**2. Whether a last chance is proposed depends on the order in which members joined.**

- Input: Ann leaves on 2028-06-15, Bo on 2028-12-15, Di on 2029-06-15, and Cy and Ed on 2031-06-15. Bo is
  admitted before Cy. The duty is yearly from 2025-04-10. Agree Bo's handover and Cy's, both replacing Ann,
  and `GET /plan?days=730`.
- Right answer: it proposes Ed for Di, on 2028-04-10 and 2029-04-10. Di's leaving would leave only Cy, and
  the last chance to begin is within the plan's days. That's just what it proposes if Cy is admitted
  before Bo, and nothing else differs.
- What it did: there's no proposal, and the flag is `awaiting_practice` with nothing unfilled, so that last
  chance passes without a word. With `days=1000` the flag is `short`, still with no proposal or reason.

### For the owner to decide

NOTES.md gives each of these as deliberate. I tried them, and they could hurt a club.

- **The forecast can still call a duty safe on a mistaken confirmation.** Bo is wrongly qualified, and
  confirms both of Cy's steps. Ann takes back all of Bo's practice. Cy stays qualified, the duty is known
  through 2030-06-15, and it has no flag. Nothing points out that only Bo ever vouched for Cy.
- **A done handover doesn't always reopen as the ticket says.** If Ann has since lowered her limit to 0,
  she isn't assigned the duty. If Bo also now leaves on her last day, his handover comes back `called_off`,
  and the duty is assigned to nobody. The reply is 200, and doesn't say why.
- **A duty can be called `about_to_be_lost` when one agreement would save it.** After a chain of two
  handovers is taken back, Bo (limit 1) can be assigned the duty without knowing or learning it. With
  nobody else free, the reason is `successors_taken`, though this very duty is all that fills his limit.
  Agreeing his handover is accepted, and the flag becomes `awaiting_practice`.
