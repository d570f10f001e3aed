// Releases recorded events on a live clock at any speed, shortening idle gaps and keeping replies
// and think times in a believable order.

pub module
