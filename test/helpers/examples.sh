# For the scripts that run the examples. Source it, and set `work` to a folder of your own.
set -euo pipefail

package=$(cd "$(dirname "${BASH_SOURCE[0]}")/../.." && pwd)
pages=("$package/README.md" "$package/GUIDE.md")

# Runs a command, and only shows what it printed if it fails.
quietly() { "$@" > "$work/log" 2>&1 || { cat "$work/log"; exit 1; }; }

# Prints the example that one of the pages opens with ```stet file=$1.stet.
example() {
  awk -v name="$1" '/^```/ { inside = $2 == "file=" name ".stet"; next } inside' "${pages[@]}"
}

# Runs $1, a build of the example job, as the job's runs $2 to 12, and numbers what it prints.
run_job() { for run in $(seq "$2" 12); do "$1" | sed "s/^/$run: /"; done; }
