// How the worms' jobs have to agree with where the belongings are.
import ../rules/belongings { Belongings }
import ./worm { Worm }

pub spec fn jobs_agree(worms: [Worm], belongings: Belongings) -> Bool {
  every id, thing in belongings.things {
    match thing.place {
      // Nothing is left tied to a worm that has been swallowed, or has another errand.
      :towed(worm) => 0 <= worm < worms.size and worms[worm].errand is :tow(job) and job.thing == id

      // No worm is working to fill a niche that's already full.
      :displayed(niche) => every worm in worms { worm.wanted_niche() != niche }
      else => true
    }
  }
}
