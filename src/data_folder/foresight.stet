// Puts all that a run's commits and sweep will do to forecasts.stet. It has to follow any change to
// what commits.stet builds.
part of data_folder

// What one commit will do, as far as permissions go. `models` are the origins of the record files
// that it writes, keeps or sets aside, apart from a merge's kept files.
pub data Outline {
  version: Version,
  replaced: List<Text>,
  models: List<Text>,
  is_merge: Bool = false,
}

// Refuses a run that would make these commits and then sweep, if owners and permissions would stop
// it at any point.
pub fn DataFolder.foresee(self, commits: [Outline]) {
  if @is_plain {
    models = commits.flat_map(commit => commit.models.map(model => @source(model)))
    return adoption.foresee_rewrites(@top, @path, models)
  }

  var forecast = Forecast(@top, @path)
  swept = leftovers.paths(@top, @version)
  forecast.check_removal(swept)

  // Even those that `init` left beside the marker are removed by way of this folder.
  if not swept.is_empty() { forecast.check_writable(marker.versions) }

  // After the first commit, each folder is this run's own copy, and each file is one that it has
  // written or linked. So only the files that later commits rewrite can stop them.
  first = commits.first() else return
  forecast.build_in(marker.versions)
  forecast.check_workplace(marker.versions)
  if first.version > 1 {
    forecast.check_copy("", needs: 0o400, mask: drafts.own_file_mask)
  }

  (root, entries) = (marker.root_of(@version), @survey().entries)
  forecast.check_removal(
    [copy marker.current, copy root][..] + entries.map(entry => @locate(entry.name))
  )
  forecast.check_carry(root)
  for entry in entries {
    if inherits(first.version, first.replaced, entry.name) {
      forecast.check_carry(@locate(entry.name))
    }
  }

  for commit in commits {
    for model in commit.models { forecast.check_rewrite(@locate(model), swept) }
    if not commit.is_merge { continue }
    kept = kept_folder(@version, commit.version)
    forecast.check_carry(kept)
    for name in commit.replaced {
      if @top.exists("{kept}/{name}") { forecast.check_rewrite("{kept}/{name}", swept) }
    }
  }
}
