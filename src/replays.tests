// Faults for a simulation to replay, each named for the step that it hits. A replay finds its step
// by counting one kind of call, so the counts here are for a store that needs no recovery.

// The write of a page, counting from 1. A drill's round writes its fault, and then the repair.
pub fn failed_page_write(count: Int) -> Text { "error(Disk.write_at, {count}, failed(full))" }

// A commit adds its frames to the log, syncs it, and then checks that the log still has its name.
pub const failed_log_append = "error(FileControl.append, 1, failed(full))"
pub const failed_log_sync = "error(Disk.sync_yielding, 1, failed(other))"
pub const failed_check_after_log_sync = "error(FileInfo.stat, 8, failed(other))"

// A commit that failed is then cut off the log.
pub const failed_log_cut = "error(Disk.truncate_and_reopen, 1, failed(other))"
pub const kill_at_log_cut = "crash(Disk.truncate_and_reopen, 1)"

pub const power_cut_after_failed_sync = "late_power_loss(after_failed_sync, 1)"

// Opening reads the log's header. To confirm the log, a salvage reads that again, and failing that,
// page 0's newest record.
pub const failed_header_read = "error(Disk.read_at, 1, failed(other))"
pub const failed_header_reread = "error(Disk.read_at, 2, failed(other))"
pub const failed_newest_record_read = "error(Disk.read_at, 3, failed(other))"

pub const failed_output = "error(Stdout.flush, 1, failed(other))"

pub fn all_of(faults: [Str]) -> Text { faults.join(", ") }
