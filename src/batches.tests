import ./followers { Followers }
import ./model { Model }
import ./preacher { Plan, Sermon }

// Preaches with nothing counted beforehand.
pub fn preach_batch(model: Model, plan: Plan, seed: u64, first: Int, count: Int) -> List<Sermon> {
  var followers = Followers()
  preacher.preach(model, plan, seed, first, count, edit followers)
}
