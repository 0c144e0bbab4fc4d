# jobguard

Keeps a scheduled job from running over itself, on Linux.

    jobguard run nightly -- ./report
