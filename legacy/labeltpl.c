#include "labeltpl.h"

static int is_field(int op) { return op == 'T' || op == 'C' || op == 'E'; }

static int is_control(int c) { return c < 0x20 || c == 0x7f; }

static int value_count(int op) {
  switch (op) {
  case 'L': return 3;
  case 'M': case 'J': return 2;
  case 'R': case 'S': case 'W': case 'H': return 1;
  default: return 0;
  }
}

/* Saving */

static int can_save(const struct lt_command *command) {
  size_t i;
  if (!is_field(command->op)) return 1;
  for (i = 0; i < command->content_size; i++)
    if (is_control(command->content[i])) return 0;
  return 1;
}

static void save_command(FILE *file, const struct lt_command *command) {
  size_t i;
  int n;

  putc(command->op, file);
  if (command->op == 'U' || command->op == 'A') putc(command->option, file);
  for (n = 0; n < value_count(command->op); n++)
    fprintf(file, n ? ",%d" : "%d", command->values[n]);
  if (is_field(command->op)) {
    putc('"', file);
    for (i = 0; i < command->content_size; i++) {
      if (command->content[i] == '"') putc('"', file);
      putc(command->content[i], file);
    }
    putc('"', file);
  }
}

enum lt_status lt_save(FILE *file, const struct lt_command *commands, size_t count) {
  size_t i;

  for (i = 0; i < count; i++)
    if (!can_save(&commands[i])) return LT_BAD_CONTENT;
  for (i = 0; i < count; i++) {
    int ends_line = commands[i].op == 'L' || is_field(commands[i].op) || i + 1 == count;
    save_command(file, &commands[i]);
    putc(ends_line ? '\n' : ' ', file);
  }
  return fflush(file) != 0 || ferror(file) ? LT_WRITE_FAILED : LT_OK;
}
