// What the browser keeps: own jobs, and the best result for each job.
import json { Json }
import storage
import ./rules/code { code_of }
import ./rules/four_jobs { jobs }
import ./rules/job { Job }
import ./rules/own_job { OwnJob }
import ./rules/shelf { Shelf, Stars }

// The four jobs' stars.
data Progress { stars_by_job: Map<Text, Stars> = Map() }
Progress is Json

live saved = storage.slot("wine-progress", Progress {})
live shelf = storage.slot("wine-own-jobs", Shelf())

pub live kept_jobs = @shelf.value.jobs()

pub fn best_stars(id: Str) -> Int {
  @shelf.value.stars_of(id) else @saved.value.stars_by_job.get(id) else 0
}

pub fn keep(own: OwnJob, edited: OwnJob?) {
  replaced = edited.map(it => code_of(it))
  @shelf.change(it => it.keep(code_of(own), replaced))
}

pub fn remove(own: OwnJob) { @shelf.change(it => it.remove(code_of(own))) }

pub fn record(job: Job, stars: Stars) {
  if stars <= best_stars(job.id) { return }
  if not jobs.any(it => it.id == job.id) { return @shelf.change(it => it.record(job.id, stars)) }
  @saved.change(it => it.stars_by_job[job.id] = max(stars, it.stars_by_job.get(job.id) else 0))
}
