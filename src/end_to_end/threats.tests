// Which jobs a report lists as the worst threats.
import server/scenarios { run_command, write_file }
import ./tool { one_act_text, saved_report, with_tool }

test "milestones are listed, but use up none of the 20 places" with scenarios {
  with_tool(() => {
    milestones = List.filled_by(18, at => "Sign-off {at + 1} | 0 | 0 | 0 | Dress rehearsal\n")
    write_file("show", one_act_text() + milestones.join(""))
    result = run_command("show -n 2000 --check")
    expect result.exit_code == 0 and result.stdout.contains("1,626 trials on time, 374 late")
    expect result.stdout.contains("""
      HOW OFTEN EACH JOB IS ON THE CRITICAL PATH
        Job              When late        Range  When on time        Range  May overrun
        Dress rehearsal       100%  98.9-100.0%          100%  99.7-100.0%        1d 4h
        Design                100%  98.9-100.0%          100%  99.7-100.0%           1d
        Sign-off 1            100%  98.9-100.0%          100%  99.7-100.0%            0
        Sign-off 2            100%  98.9-100.0%          100%  99.7-100.0%            0
        Sign-off 3            100%  98.9-100.0%          100%  99.7-100.0%            0
        Sign-off 4            100%  98.9-100.0%          100%  99.7-100.0%            0
        Sign-off 5            100%  98.9-100.0%          100%  99.7-100.0%            0
        Sign-off 6            100%  98.9-100.0%          100%  99.7-100.0%            0
        Sign-off 7            100%  98.9-100.0%          100%  99.7-100.0%            0
        Sign-off 8            100%  98.9-100.0%          100%  99.7-100.0%            0
        Sign-off 9            100%  98.9-100.0%          100%  99.7-100.0%            0
        Sign-off 10           100%  98.9-100.0%          100%  99.7-100.0%            0
        Sign-off 11           100%  98.9-100.0%          100%  99.7-100.0%            0
        Sign-off 12           100%  98.9-100.0%          100%  99.7-100.0%            0
        Sign-off 13           100%  98.9-100.0%          100%  99.7-100.0%            0
        Sign-off 14           100%  98.9-100.0%          100%  99.7-100.0%            0
        Sign-off 15           100%  98.9-100.0%          100%  99.7-100.0%            0
        Sign-off 16           100%  98.9-100.0%          100%  99.7-100.0%            0
        Sign-off 17           100%  98.9-100.0%          100%  99.7-100.0%            0
        Sign-off 18           100%  98.9-100.0%          100%  99.7-100.0%            0
        Sew costumes         66.8%   61.9-71.5%         54.4%   51.9-56.9%           4d
        Fit costumes         66.8%   61.9-71.5%         54.4%   51.9-56.9%           1d
        Build the set        33.2%   28.5-38.1%         45.6%   43.1-48.1%           4d
        Paint the set        33.2%   28.5-38.1%         45.6%   43.1-48.1%        1d 4h
        Focus lights         33.2%   28.5-38.1%         45.6%   43.1-48.1%           4h
        Add --all to see the other 1 job.

      """)
  })
}

test "a job with a what-if, or whose likeliest is its longest, uses up none of the 20 places"
    with scenarios {
  with_tool(() => {
    scenes = List.filled_by(21, at => "Scene {at + 2} | 1h | 2h | 4h | Scene {at + 1}")
    write_file(
      "show",
      """
        starts: 2027-02-01
        opens: 2027-02-10 19:30
        Sew costumes | 4d | 6d | 9d
        Scene 1 | 1h | 2h | 4h
        {scenes.join("\n")}
        Dress rehearsal | 3h | 4h | 1d | Scene 22, Sew costumes
        Preview | 2h | 3h | 3h | Dress rehearsal
        """,
    )
    result = run_command(`show -n 2000 --what-if "Dress rehearsal=4h"`)
    expect result.exit_code == 0 and result.stdout.contains("1,515 trials on time, 485 late")
    expect result.stdout.contains("""
      HOW OFTEN EACH JOB IS ON THE CRITICAL PATH
        Job              When late        Range  When on time        Range  May overrun
        Dress rehearsal       100%  99.2-100.0%          100%  99.7-100.0%            0
        Preview               100%  99.2-100.0%          100%  99.7-100.0%            0
        Sew costumes         92.6%   89.8-94.6%         30.3%   28.0-32.7%           3d
        Scene 1               7.6%    5.5-10.4%         69.8%   67.4-72.1%           2h
        Scene 2               7.6%    5.5-10.4%         69.8%   67.4-72.1%           2h
        Scene 3               7.6%    5.5-10.4%         69.8%   67.4-72.1%           2h
        Scene 4               7.6%    5.5-10.4%         69.8%   67.4-72.1%           2h
        Scene 5               7.6%    5.5-10.4%         69.8%   67.4-72.1%           2h
        Scene 6               7.6%    5.5-10.4%         69.8%   67.4-72.1%           2h
        Scene 7               7.6%    5.5-10.4%         69.8%   67.4-72.1%           2h
        Scene 8               7.6%    5.5-10.4%         69.8%   67.4-72.1%           2h
        Scene 9               7.6%    5.5-10.4%         69.8%   67.4-72.1%           2h
        Scene 10              7.6%    5.5-10.4%         69.8%   67.4-72.1%           2h
        Scene 11              7.6%    5.5-10.4%         69.8%   67.4-72.1%           2h
        Scene 12              7.6%    5.5-10.4%         69.8%   67.4-72.1%           2h
        Scene 13              7.6%    5.5-10.4%         69.8%   67.4-72.1%           2h
        Scene 14              7.6%    5.5-10.4%         69.8%   67.4-72.1%           2h
        Scene 15              7.6%    5.5-10.4%         69.8%   67.4-72.1%           2h
        Scene 16              7.6%    5.5-10.4%         69.8%   67.4-72.1%           2h
        Scene 17              7.6%    5.5-10.4%         69.8%   67.4-72.1%           2h
        Scene 18              7.6%    5.5-10.4%         69.8%   67.4-72.1%           2h
        Scene 19              7.6%    5.5-10.4%         69.8%   67.4-72.1%           2h
        Add --all to see the other 3 jobs.

      """)
  })
}

test "two late trials are enough to rank the jobs, and to keep the odds below 100%" with scenarios {
  with_tool(() => {
    write_file(
      "show.txt",
      """
        starts: 2027-02-01
        opens: 2027-02-12 19:30
        Build | 2d | 4d | 10d 1h 26m
        Props | 1h | 2h | 3h
        """,
    )
    result = run_command("show.txt -n 5000")
    expect result.exit_code == 0 and result.stderr == ""
    expect result.stdout.contains("READY: >99.9% (range 99.8-100.0%)\n4,998 trials on time, 2 late")
    expect result.stdout.contains("Build       100%  34.2-100.0%")
    expect result.stdout == saved_report("two-late-trials")
  })
}
