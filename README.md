# Cheap Worker Deadline Queue
A TCP job queue that keeps work on cheap, interruptible machines for as long as deadlines allow.
