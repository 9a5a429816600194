test during_questions {
  ""                => :answer
  "and/or /quit"    => :answer
  "/THINK of Ahmed" => :think(" of Ahmed")
  "/think"          => :think("")
  "/Mind"           => :mind
  "/notes"          => :notes
  "/help"           => :help
  "/thinking"       => :help
  "/quit now"       => :help
  "/QUIT"           => :quit
}

test after_chart {
  "3"                    => :explain(3)
  "0"                    => :explain(0)
  "-1"                   => :explain(-1)
  "ALL"                  => :explain_all
  "/Notes"               => :notes
  "/quit"                => :quit
  ""                     => :nothing
  "thanks"               => :nothing
  "why 2"                => :nothing
  "99999999999999999999" => :nothing
  "/help"                => :nothing
  "/mind"                => :nothing
  "/think a turnip"      => :nothing
}
