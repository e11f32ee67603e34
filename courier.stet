// Decides which field reports to hand over when two patrol vehicles meet.
