// A small caller: compares an export with an edited copy, and saves the changes and their reversal.
// It exits with 0 if it saved both, 1 if it saved neither, and 2 if its arguments are wrong.
#define _POSIX_C_SOURCE 200809L

#include "ldif.h"

#include <errno.h>
#include <fcntl.h>
#include <libgen.h>
#include <limits.h>
#include <stdio.h>
#include <stdlib.h>
#include <string.h>
#include <unistd.h>

// Reads to the end, so that a pipe will do. The caller frees `contents->data`, even on a failure.
static bool load(const char *path, ldif_Bytes *contents) {
  FILE *file = fopen(path, "rb");
  uint8_t *data = NULL;
  size_t size = 0, capacity = 0;
  while (file && size == capacity) {
    capacity = capacity ? 2 * capacity : 1 << 16;
    uint8_t *larger = realloc(data, capacity);
    if (!larger) break;
    data = larger;
    size += fread(data + size, 1, capacity - size, file);
  }

  bool is_whole = file && feof(file) && !ferror(file);
  if (!is_whole) perror(path);
  if (file) fclose(file);
  *contents = (ldif_Bytes){data, size};
  return is_whole;
}

// A file is written under another name until it's whole, since one that's cut short can still be
// valid LDIF.
typedef struct {
  const char *path;
  char draft_path[PATH_MAX];
} Output;

// mkstemp lets only the owner read the file, which matters since it can hold passwords.
static bool write_draft(Output *output, ldif_U8List contents) {
  int file = -1;
  if (snprintf(output->draft_path, PATH_MAX, "%s.part-XXXXXX", output->path) < PATH_MAX) {
    file = mkstemp(output->draft_path);
  } else {
    errno = ENAMETOOLONG;
  }
  if (file < 0) {
    perror(output->path);
    return false;
  }

  size_t done = 0;
  while (done < contents.size) {
    ssize_t written = write(file, contents.data + done, contents.size - done);
    if (written < 0) break;
    done += (size_t)written;
  }

  bool is_saved = done == contents.size && fsync(file) == 0;
  if (close(file) != 0) is_saved = false;
  if (!is_saved) {
    perror(output->path);
    unlink(output->draft_path);
  }
  return is_saved;
}

static bool sync_folder(const Output *output) {
  char path[PATH_MAX];
  int folder = open(dirname(strcpy(path, output->draft_path)), O_RDONLY);
  if (folder < 0) return false;
  bool is_synced = fsync(folder) == 0;
  close(folder);
  return is_synced;
}

// Gives a draft its real name. That has to be new, since an earlier reversal may still be needed,
// so this can't use rename.
static bool publish(const Output *output) {
  bool is_linked = link(output->draft_path, output->path) == 0;
  if (is_linked && sync_folder(output)) return true;
  perror(output->path);
  if (is_linked) unlink(output->path);
  return false;
}

// The reversal goes first, so that there's never a change file without one.
static bool publish_both(const Output *changes, const Output *undo) {
  if (!publish(undo)) return false;
  if (publish(changes)) return true;
  unlink(undo->path);
  return false;
}

static bool save_both(const ldif_ChangeFiles *files, const char *changes_path, const char *undo_path) {
  Output changes = {.path = changes_path}, undo = {.path = undo_path};
  if (!write_draft(&undo, files->undo)) return false;

  bool is_saved = false;
  if (write_draft(&changes, files->changes)) {
    is_saved = publish_both(&changes, &undo);
    unlink(changes.draft_path);
  }
  unlink(undo.draft_path);
  return is_saved;
}

static bool compare(ldif_Bytes original, ldif_Bytes edited, ldif_Options options, const char *changes_path,
                    const char *undo_path) {
  ldif_ChangeFilesOrRefusal result = ldif_compare_with(original, edited, &options);
  if (result.kind == ldif_ChangeFilesOrRefusal_failed) {
    ldif_Text message = ldif_Refusal_message(&result.failed);
    fprintf(stderr, "%.*s\n", (int)message.size, message.data);
    ldif_drop_Text(&message);
    return false;
  }

  bool is_saved = save_both(&result.ok, changes_path, undo_path);
  if (is_saved) {
    printf("%lld added, %lld modified, %lld deleted", (long long)result.ok.added,
           (long long)result.ok.modified, (long long)result.ok.deleted);
    if (result.ok.renamed > 0) printf(", %lld renamed", (long long)result.ok.renamed);
    putchar('\n');
  }
  ldif_drop_ChangeFiles(&result.ok);
  return is_saved;
}

int main(int argc, char **argv) {
  ldif_Options options = {0};
  char **paths = argv + 1;
  int path_count = 0;
  for (int i = 1; i < argc; i++) {
    if (strcmp(argv[i], "--follows-renames") == 0) {
      options.follows_renames = true;
    } else if (strcmp(argv[i], "--deletions-first") == 0) {
      options.deletions_first = true;
    } else {
      paths[path_count++] = argv[i];
    }
  }

  if (path_count != 4) {
    fputs("usage: ldifdiff [--follows-renames] [--deletions-first] EXPORT EDITED CHANGES UNDO\n", stderr);
    return 2;
  }

  ldif_Bytes original = {0}, edited = {0};
  bool is_done = load(paths[0], &original) && load(paths[1], &edited) &&
                 compare(original, edited, options, paths[2], paths[3]);
  free((void *)original.data);
  free((void *)edited.data);
  return is_done ? 0 : 1;
}
