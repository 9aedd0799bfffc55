// Shows trials: live while a game is invented, and afterward as results.
import extra/term_ui as ui
import extra/tui { Run, Style }
import ./board_view { Marks, side_style }
import ./game_view { heading, muted }
import ./inventor { Inventor }
import ./report { Flaw, Limits, Report, Tally }
import ./trial { Stage, Trial }

const board_columns = 33
const bar_columns = 24

pub fn show_inventing(busy: Inventor) {
  ui.spinner("Inventing a game of {busy.theme.title}")
  ui.with_size((_, rows) => ui.row(height: :fill, gap: 2, padding: (0, 1), () => {
    ui.column(width: :fixed(board_columns), () => if busy.trial is some(current) {
      scale = board_view.scale_for(current.rules.board, board_columns, rows - 2)
      board_view.show(current.on_show(), Marks {}, scale)
    })

    ui.column(width: :fill, gap: 1, () => {
      ui.label("Candidate {busy.rejections.size + 1} is playing itself", style: heading)
      if busy.trial is some(current) {
        ui.column(() => for stage in Stage.all { show_stage(current, stage) })
      }

      show_rejections(busy.rejections)
    })
  }))
}

fn show_stage(current: Trial, stage: Stage) {
  (done, total) = current.progress(stage)
  progress = if Int(stage) < Int(current.stage) {
    "passed"
  } else if stage != current.stage {
    ""
  } else if stage is :forced_wins {
    "{done.with_commas()} tried"
  } else {
    "{done + current.uncounted_games()} of {total} games"
  }

  ui.label("{stage.title.pad_end(25)}{progress}", style: Style {
    bold: stage == current.stage,
    dim: stage != current.stage,
  })
}

fn show_rejections(rejections: [Flaw]) {
  if rejections.is_empty() { return }
  ui.column(() => {
    ui.label("Rejected so far", style: heading)
    for flaw in Flaw.all {
      count = rejections.count(each => each == flaw)
      if count > 0 { ui.label("{"{count}".pad_start(3)}  {flaw.text}") }
    }
  })
}

pub fn show_report(results: Report) {
  for stage in Stage.all {
    some(:self_play(round)) = stage.series else continue
    if results.tally(round) is some(tally) {
      show_tally(stage, tally, round.limits)
    } else {
      // That's the only round that a report can lack.
      show_result(stage.title, "no round at Strong was played.")
    }
  }

  ui.column(() => {
    show_result(
      "Forced wins",
      "none for either side in the first {results.safe_moves} moves ({results.positions_searched.with_commas()} positions searched).",
    )
    show_result(
      "Skill",
      "thinking beat random moves in {results.skill.thinker_wins} of {results.skill.games} games.",
    )
    if results.mirroring.fewest_losses is some(losses) {
      show_result(
        "Mirroring",
        "the best copycat lost {losses} of {results.mirroring.games_each_way} games.",
      )
    }
  })
}

fn show_result(topic: Str, text: Str) {
  ui.styled_text([Run { text: "{topic}: ", style: heading }, Run { text }])
}

fn show_tally(stage: Stage, tally: Tally, limits: Limits) {
  gold = bar_columns * Int(tally.gold_wins) / tally.games()
  decided = bar_columns * tally.decided() / tally.games()
  ui.column(() => {
    show_result(
      stage.title,
      "{tally.games()} games, at {Int(tally.playouts).with_commas()} playouts a move.",
    )
    ui.styled_text([
      Run { text: "█".repeat(gold), style: side_style(:gold) },
      Run { text: "▒".repeat(decided - gold), style: side_style(:blue) },
      Run { text: "·".repeat(bar_columns - decided), style: muted },
      Run { text: "  Gold won {tally.gold_wins}, Blue won {tally.blue_wins}, {tally.draws} drawn" },
    ])

    ui.text("The average game had {tally.average_moves()} moves.")
    ui.text(
      "Limits: {limits.lead}% of the wins for one side, and {limits.draws}% draws.",
      style: muted,
    )
  })
}
