import system { FakeDisk }
import ./samples
import ./verdicts { Verdicts }

with Fs, Disk, FileInfo, FileControl = FakeDisk.new()

test "a power cut loses no verdict that was accepted" {
  case = samples.gel_case()
  var app = App(".", Review(case, Verdicts.new()), [], folder.Known {})
  Disk.power_loss_after = each(0..18)
  for _ in 0..3 {
    app.mark_drawn(app.review.asked() else panic("the case has more questions"), 0s)
    app.answer(:discloses, 1s)
  }

  Disk.restart(each(0..10))

  // The one that was being saved may have reached the disk too.
  accepted = app.review.verdicts.list()
  kept = folder.load_verdicts(".", case).verdicts.list()
  expect kept.first_items(accepted.size) == accepted and kept.size <= accepted.size + 1
}

test "whichever step of a save fails, the verdict can be given again" {
  case = samples.gel_case()
  var app = App(".", Review(case, Verdicts.new()), [], folder.Known {})
  Fs.failing_changes = [each(0..24)]
  for _ in 0..3 {
    app.mark_drawn(app.review.asked() else panic("the case has more questions"), 0s)
    app.answer(:discloses, 1s)
  }

  expect app.review.verdicts.list().size >= 2
  app.save_chart() catch trouble { expect not trouble.message.contains("has changed") }
}
