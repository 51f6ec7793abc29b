// Random jams, and when they leave a recovery untried. The reports for chosen incidents are tested
// in jams.tests and trays.tests.

import server/scenarios { run_command }
import ./command_line { CompareOptions, JamOption, TickOption }
import ./main
import ./printer { Controller }
import ./samples { EarlyTick, Few, jam_at, layouts, reload_at }
import ./tool { expect_report, small_job_arguments, with_tool }

// Random jams beside chosen incidents

test "random jams add to the chosen ones, and a seed repeats them" with scenarios {
  with_tool(() => {
    command = "compare {small_job_arguments} --jam exit@0 --random 4 --seed"
    outcome = run_command("{command} 7")
    expect outcome.exit_code == 0 and outcome.stdout.count("@") == 2 * 5
    expect run_command("{command} 7") == outcome
    expect run_command("{command} 8") != outcome
  })
}

test "random jams mix with chosen incidents, and a reload that's not noticed is no restart"
    with scenarios {
  command = "compare 20 --sets 2 --random 1 --seed 1 --jam aligner@2 --reload 30"
  stdout = """
    2 sets of 20 pages on 10 sheets

    Old recovery (C)
      jam aligner@2: 1 sheet in flight, 0 half printed
        purge 1, resume at set 1 page 1
      jam bridge@16: 6 sheets in flight, 2 half printed
        purge 6, resume at set 1 page 17
      reload@30: not noticed
      set 1: FAULTY, page 17 is where page 15 should be
      set 2: good
      UNTRIED: no restart came after a delivery

    New recovery
      jam aligner@2: 1 sheet in flight, 0 half printed
        purge 1, resume at set 1 page 1
      jam bridge@16: 6 sheets in flight, 2 half printed
        purge 6, resume at set 1 page 15
      reload@30: 6 sheets in flight, 2 half printed
        keep 6, nothing left to print
      sets 1-2: good

                                    old    new
    stack                         WRONG  right
      good sets                     1/2    2/2
      faulty                          1      0
      repeated                        0      0
    wasted sheets                    18      9
      plain                           9      9
      covers                          0      0
      tabs                            0      0
      in faulty or repeated sets      9      0

    """
  expect_report(command, stdout)
}

// UNTRIED

test "each recovery is called untried by its own run" with scenarios {
  command = "compare cover tab 6 tab 3 cover --random 2 --seed 60"
  stdout = """
    3 sets of 15 pages on 9 sheets, with 2 dividers on 5-cut tabs

    Old recovery (C)
      jam aligner@9: 6 sheets in flight, 1 half printed
        keep 1, purge 5, skip 4 tabs, resume at set 1 page 6
      jam back@26: 4 sheets in flight, 0 half printed
        keep 1, purge 3, skip 4 tabs, resume at set 2 page 3
      sets 1-3: good
      UNTRIED: no restart came after a delivery

    New recovery
      jam aligner@9: 6 sheets in flight, 1 half printed
        keep 5, purge 1, skip 3 tabs, resume at set 1 page 13
      jam back@26: 4 sheets in flight, 2 half printed
        keep 2, purge 2, skip 1 tab, resume at set 2 page 13
      sets 1-3: good

                                    old    new
    stack                         right  right
      good sets                     3/3    3/3
      faulty                          0      0
      repeated                        0      0
    wasted sheets                    26     14
      plain                           6      2
      covers                          1      3
      tabs                           19      9
      in faulty or repeated sets      0      0

    """
  expect_report(command, stdout)
}

test "a run of one set is never called untried" with scenarios {
  command = "compare 20 --sets 5 --first-set 5 --random 2"
  stdout = """
    5 sets of 20 pages on 10 sheets, starting at set 5

    Old recovery (C)
      jam exit@8: 6 sheets in flight, 2 half printed
        keep 1, purge 5, resume at set 5 page 5
      jam bridge@11: 3 sheets in flight, 1 half printed
        purge 3, resume at set 5 page 5
      set 5: good

    New recovery
      jam exit@8: 6 sheets in flight, 2 half printed
        keep 1, purge 5, resume at set 5 page 5
      jam bridge@11: 3 sheets in flight, 1 half printed
        keep 3, resume at set 5 page 11
      set 5: good

                                    old    new
    stack                         right  right
      good sets                     1/1    1/1
      faulty                          0      0
      repeated                        0      0
    wasted sheets                     9      6
      plain                           9      6
      covers                          0      0
      tabs                            0      0
      in faulty or repeated sets      0      0

    """
  expect_report(command, stdout)
}

test "random jams that all come before the first delivery leave both recoveries untried"
    with scenarios {
  command = "compare cover tab 6 tab 3 cover --random 20"
  stdout = """
    3 sets of 15 pages on 9 sheets, with 2 dividers on 5-cut tabs

    Old recovery (C)
      jam feeder@3: 2 sheets in flight, 1 half printed
        purge 2, skip 4 tabs, resume at set 1 page 1
      jam bridge@7: 1 sheet in flight, 1 half printed
        purge 1, skip 1 tab, resume at set 1 page 1
      jam inverter@10: 2 sheets in flight, 1 half printed
        purge 2, skip 4 tabs, resume at set 1 page 1
      jam exit@11: 1 sheet in flight, 0 half printed
        purge 1, skip 4 tabs, resume at set 1 page 1
      jam exit@16: 1 sheet in flight, 0 half printed
        purge 1, resume at set 1 page 1
      jam feeder@17: 0 sheets in flight, 0 half printed
        resume at set 1 page 1
      jam inverter@17: 0 sheets in flight, 0 half printed
        resume at set 1 page 1
      jam exit@17: 0 sheets in flight, 0 half printed
        resume at set 1 page 1
      jam inverter@21: 3 sheets in flight, 0 half printed
        purge 3, skip 4 tabs, resume at set 1 page 1
      jam feeder@22: 0 sheets in flight, 0 half printed
        skip 4 tabs, resume at set 1 page 1
      jam back@23: 1 sheet in flight, 0 half printed
        purge 1, skip 4 tabs, resume at set 1 page 1
      jam bridge@26: 1 sheet in flight, 1 half printed
        purge 1, skip 2 tabs, resume at set 1 page 1
      jam collator@34: 5 sheets in flight, 2 half printed
        discard a partial set of 1, purge 5, skip 3 tabs, resume at set 1 page 1
      jam front@37: 0 sheets in flight, 0 half printed
        skip 1 tab, resume at set 1 page 1
      jam inverter@37: 0 sheets in flight, 0 half printed
        skip 1 tab, resume at set 1 page 1
      jam feeder@38: 0 sheets in flight, 0 half printed
        skip 1 tab, resume at set 1 page 1
      jam exit@41: 2 sheets in flight, 1 half printed
        purge 2, skip 4 tabs, resume at set 1 page 1
      jam bridge@43: 1 sheet in flight, 0 half printed
        purge 1, skip 3 tabs, resume at set 1 page 1
      jam stapler@62: 4 sheets in flight, 0 half printed
        purge 4, skip 4 tabs, resume at set 1 page 1
      jam stapler@82: 4 sheets in flight, 0 half printed
        purge 4, skip 4 tabs, resume at set 1 page 1
      sets 1-3: good
      UNTRIED: no restart came after a delivery

    New recovery
      jam feeder@3: 2 sheets in flight, 1 half printed
        keep 2, resume at set 1 page 4
      jam bridge@7: 5 sheets in flight, 2 half printed
        purge 5, skip 3 tabs, resume at set 1 page 1
      jam inverter@10: 1 sheet in flight, 1 half printed
        keep 1, skip 1 tab, resume at set 1 page 3
      jam exit@11: 1 sheet in flight, 1 half printed
        keep 1, resume at set 1 page 3
      jam exit@16: 5 sheets in flight, 2 half printed
        keep 5, skip 3 tabs, resume at set 1 page 11
      jam feeder@17: 5 sheets in flight, 2 half printed
        keep 5, skip 3 tabs, resume at set 1 page 11
      jam inverter@17: 4 sheets in flight, 1 half printed
        keep 2, purge 2, skip 4 tabs, resume at set 1 page 6
      jam exit@17: 1 sheet in flight, 0 half printed
        purge 1, skip 3 tabs, resume at set 1 page 3
      jam inverter@21: 1 sheet in flight, 0 half printed
        keep 1, resume at set 1 page 4
      jam feeder@22: 1 sheet in flight, 0 half printed
        keep 1, resume at set 1 page 4
      jam back@23: 2 sheets in flight, 0 half printed
        keep 2, resume at set 1 page 6
      jam collator@24: 3 sheets in flight, 0 half printed
        discard a partial set of 1, purge 3, skip 4 tabs, resume at set 1 page 1
      jam bridge@26: 1 sheet in flight, 0 half printed
        keep 1, skip 3 tabs, resume at set 1 page 3
      jam front@37: 6 sheets in flight, 0 half printed
        keep 4, purge 2, skip 3 tabs, resume at set 1 page 11
      jam inverter@37: 3 sheets in flight, 0 half printed
        keep 3, skip 4 tabs, resume at set 1 page 10
      jam feeder@38: 2 sheets in flight, 0 half printed
        keep 2, skip 3 tabs, resume at set 1 page 10
      jam exit@41: 0 sheets in flight, 0 half printed
        resume at set 1 page 10
      jam bridge@43: 2 sheets in flight, 0 half printed
        keep 2, skip 3 tabs, resume at set 1 page 13
      jam stapler@52: 4 sheets in flight, 0 half printed
        purge 4, skip 4 tabs, resume at set 1 page 1
      jam stapler@72: 4 sheets in flight, 0 half printed
        purge 4, skip 4 tabs, resume at set 1 page 1
      sets 1-3: good
      UNTRIED: no restart came after a delivery

                                    old    new
    stack                         right  right
      good sets                     3/3    3/3
      faulty                          0      0
      repeated                        0      0
    wasted sheets                    95     85
      plain                          20     27
      covers                         21      9
      tabs                           54     49
      in faulty or repeated sets      0      0

    """
  expect_report(command, stdout)
}

type UpToThree = Int where 0 <= it <= 3

// Whether the controller, since the first `skipped` of its runs, has been restarted after it had
// delivered a booklet. It's restarted after every stop but a reload under the old recovery.
fn has_restart_after_delivery(skipped: Size, method: trial.Recovery) -> Bool {
  events = Controller.run.calls[skipped..].filter_map(call => call.result)
  first = events.find_where(event => event is :delivered(_)) else return false
  events[first..].any(event => event is :stopped(cause) and (method, cause) != (:old, :reload))
}

test "random jams on several sets either restart after a delivery, or the section ends by saying so" (
  first_set: Few,
  more_sets: UpToThree,
  random: UpToThree,
  seed: Int,
  jam: JamOption?,
  reload: EarlyTick?,
) {
  job = Job(each(layouts), sets: first_set + more_sets, cuts: 3, first_set: first_set)
  var options = CompareOptions { jams: [], doubles: [], reloads: [], random, seed }
  var incidents = trial.random_jams(job, random, seed)
  if jam is some(chosen) {
    options.jams.push(chosen)
    incidents.push(jam_at(chosen.place, chosen.tick))
  }

  if reload is some(tick) {
    options.reloads.push(TickOption { tick })
    incidents.push(reload_at(tick))
  }

  sections = main.report_of(job, options).split_text("\n\n").map(section => copy section)
  for at, method in trial.Recovery.all {
    skipped = Controller.run.calls.size
    _ = trial.run(job, incidents, method)
    is_untried = random > 0 and more_sets > 0 and not has_restart_after_delivery(skipped, method)
    section = sections[1 + at]
    expect section.ends_with("\n  UNTRIED: no restart came after a delivery") == is_untried
    expect section.count("UNTRIED") == if is_untried { 1 } else { 0 }
  }
}
