# Each script in test/ begins by sourcing this. It builds the library into $work/c and the small
# caller as $work/ldifdiff, where $work is a new folder that's removed when the script ends.
set -e
work=$(mktemp -d)
trap 'rm -rf "$work"' EXIT

# Compiles hosts/c/NAME.c to $work/NAME.
compile() {
  cc -O2 -Wall -Wextra -iquote "$work/c" "hosts/c/$1.c" "$work/c/libldif.a" -pthread -o "$work/$1"
}

stet build --lib c ldif.stet -o "$work/c"
compile ldifdiff
