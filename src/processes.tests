// Real processes are started and stopped by the scripts in test/.

test State.after_exit {
  :running, :exited(3)           => :ended(:unforced(:exited(3)))
  :running, :killed(9)           => :ended(:unforced(:killed(9)))
  :sent_sigterm, :exited(0)      => :ended(:stopped)
  :sent_sigterm, :killed(9)      => :ended(:stopped)
  :sent_sigkill, :exited(0)      => :ended(:had_to_be_killed)
  :sent_sigkill, :canceled       => :ended(:had_to_be_killed)
  :running, :needs_terminal      => :ended(:unforced(:needs_terminal))
  :sent_sigterm, :needs_terminal => :ended(:unforced(:needs_terminal))
  :sent_sigkill, :needs_terminal => :ended(:unforced(:needs_terminal))
}
