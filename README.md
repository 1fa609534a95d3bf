# guardband

Sets acceptance limits from a false-accept target, and drafts calibration certificates.
