// The best result for each job, which the browser keeps.
import json { Json }
import storage
import ./rules/job { Job }

type Stars = Int where 0 <= it <= 3

data Progress { stars_by_job: Map<Text, Stars> = Map() }
Progress is Json

live saved = storage.slot("wine-progress", Progress {})

pub fn best_stars(job: Job) -> Int { @saved.value.stars_by_job.get(job.id) else 0 }

pub fn record(job: Job, stars: Stars) {
  if stars <= best_stars(job) { return }
  @saved.change(it => it.stars_by_job[job.id] = max(stars, it.stars_by_job.get(job.id) else 0))
}
