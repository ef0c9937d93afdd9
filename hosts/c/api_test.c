// Tests what only a caller in C can see: the header's types, threads, and a limit on memory.
#include "ldif.h"

#include <pthread.h>
#include <stdio.h>
#include <stdlib.h>
#include <string.h>

#define CHECK(condition) \
  ((condition) ? (void)0 : (fprintf(stderr, "api_test.c:%d: %s\n", __LINE__, #condition), exit(1)))

static ldif_Bytes bytes(const char *text) { return (ldif_Bytes){(const uint8_t *)text, strlen(text)}; }

static ldif_BoolOrNone same_name(const char *a, const char *b) { return ldif_same_name(bytes(a), bytes(b)); }

static bool holds(ldif_U8List list, const char *text) {
  return list.size == strlen(text) && memcmp(list.data, text, list.size) == 0;
}

static const char entry[] = "dn: cn=Ann\ncn: Ann\nphoto:: AP8g\n";

static void test_files_outlive_the_input(void) {
  char *input = malloc(sizeof entry);
  CHECK(input);
  memcpy(input, entry, sizeof entry);
  ldif_ChangeFilesOrRefusal result = ldif_compare(bytes(input), bytes("version: 1\n"));
  memset(input, 0, sizeof entry);
  free(input);

  CHECK(result.kind == ldif_ChangeFilesOrRefusal_ok);
  CHECK(result.ok.added == 0 && result.ok.modified == 0 && result.ok.deleted == 1);
  CHECK(holds(result.ok.changes, "version: 1\n\ndn: cn=Ann\nchangetype: delete\n"));
  CHECK(holds(result.ok.undo, "version: 1\n\ndn: cn=Ann\nchangetype: add\ncn: Ann\nphoto:: AP8g\n"));
  ldif_drop_ChangeFiles(&result.ok);
}

static void test_refusal(void) {
  ldif_ChangeFilesOrRefusal result = ldif_compare(bytes(entry), bytes("dn: cn=Ann\ncn: \xff\n"));
  CHECK(result.kind == ldif_ChangeFilesOrRefusal_failed);
  CHECK(result.failed.file == ldif_File_edited && result.failed.line == 2);
  CHECK(result.failed.problem == ldif_Problem_not_utf8);

  result = ldif_compare((ldif_Bytes){NULL, 0}, (ldif_Bytes){NULL, 0});
  CHECK(result.kind == ldif_ChangeFilesOrRefusal_failed);
  CHECK(result.failed.file == ldif_File_edited && result.failed.line == 1);
  CHECK(result.failed.problem == ldif_Problem_empty_copy);
}

static void test_names(void) {
  ldif_BoolOrNone same = same_name("cn=a\\,b", "cn=a\\2Cb"), different = same_name("cn=a\\,cn=b", "cn=a,cn=b");
  CHECK(same.is_some && same.value);
  CHECK(different.is_some && !different.value);
  CHECK(!same_name("cn=a,b", "cn=a").is_some);
  CHECK(!same_name("cn=Zo\xeb", "cn=a").is_some && !same_name("cn=a", "cn=Zo\xeb").is_some);
}

static void *compare_many_times(void *unused) {
  for (int i = 0; i < 2000; i++) test_files_outlive_the_input();
  return unused;
}

static void test_threads(void) {
  pthread_t threads[4];
  for (int i = 0; i < 4; i++) CHECK(pthread_create(&threads[i], NULL, compare_many_times, NULL) == 0);
  for (int i = 0; i < 4; i++) CHECK(pthread_join(threads[i], NULL) == 0);
}

static void test_the_caller_survives_a_lack_of_memory(void) {
  static char large[4 << 20] = "dn: cn=Ann\ncn: ";
  size_t start = strlen(large);
  memset(large + start, 'a', sizeof large - start - 2);
  large[sizeof large - 2] = '\n';

  ldif_Heap heap = {.limit = 1 << 20};
  CHECK(ldif_TRY(&heap, ldif_compare(bytes(large), bytes(entry))) == ldif_OUT_OF_MEMORY);
  test_files_outlive_the_input();
}

int main(void) {
  test_files_outlive_the_input();
  test_refusal();
  test_names();
  test_threads();
  test_the_caller_survives_a_lack_of_memory();
  return 0;
}
